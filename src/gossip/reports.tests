fn report(status: Status, incarnation: u32) -> Report { Report { status, incarnation } }

test "the higher incarnation wins, whatever the statuses" {
  (older, newer) = (report(each(Status.all), 1), report(each(Status.all), 2))
  expect merge(older, newer) == newer and merge(newer, older) == newer
}

test "at equal incarnation, dead outranks suspect and suspect outranks alive" {
  expect merge(report(:alive, 3), report(:suspect, 3)) == report(:suspect, 3)
  expect merge(report(:suspect, 3), report(:alive, 3)) == report(:suspect, 3)
  expect merge(report(:suspect, 3), report(:dead, 3)) == report(:dead, 3)
  expect merge(report(:dead, 3), report(:alive, 3)) == report(:dead, 3)
}
