test "a report is sent a limited number of times, counted from its latest change" {
  var news = News(4)
  news.add(2)
  expect news.next_batch() == [2]

  news.add(2)
  for _ in 0..9 { expect news.next_batch() == [2] }
  expect news.is_empty()
}

test "the newest reports go first, and the rest get their turn" {
  var news = News(40)
  for member in 0..40 { news.add(member) }
  expect news.next_batch() == List.filled_by(32, i => 39 - i)
  expect news.next_batch().has(0)
}
