// What one node believes about a member, and how two such reports are merged.

pub table Status | rank: Int {
  alive          | 0
  suspect        | 1
  dead           | 2
}

pub data Report { status: Status = :alive, incarnation: u32 = 0 }

pub fn Report.outranks(self, other: Report) -> Bool {
  (@incarnation, @status.rank) > (other.incarnation, other.status.rank)
}

pub fn merge(held: Report, heard: Report) -> Report {
  claim if heard.incarnation > held.incarnation { result == heard }
  claim if heard.incarnation < held.incarnation { result == held }
  claim if heard.incarnation == held.incarnation {
    result == Report { status: gravest(held.status, heard.status), incarnation: held.incarnation }
  }

  // A suspicion is cleared by a newer alive report, and by nothing else.
  claim if held.status is :suspect {
    (result.status is :alive) == (heard.status is :alive and heard.incarnation > held.incarnation)
  }

  if heard.outranks(held) { heard } else { held }
}

spec fn gravest(a: Status, b: Status) -> Status {
  if a is :dead or b is :dead { return :dead }
  if a is :suspect or b is :suspect { :suspect } else { :alive }
}

// Gossip is reordered and repeated, and two nodes that heard the same reports must still agree.
pub proof fn order_and_repeats_dont_matter(a: Report, b: Report, c: Report) {
  claim merge(a, b) == merge(b, a)
  claim merge(merge(a, b), c) == merge(a, merge(b, c))
  claim merge(merge(a, b), b) == merge(a, b)
}
