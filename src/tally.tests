import ./samples { day, visit_on }

test "a rate leaves out visits that are in guarantee or excused" {
  expect Counts { lasted: 2, called_back: 1, in_guarantee: 7, excused: 9 }.lasting_rate() == 0.6667
  expect Counts { in_guarantee: 7, excused: 9 }.lasting_rate() is none
}

test "a callback counts against the crew that made the fix, and not the one that went back" {
  var by_crew = Tally<Int>()
  drain = History.of([visit_on(0), Visit { ..visit_on(5), crew_id: 2 }, visit_on(90)])
  by_crew.add(drain, day(99), visit => visit.crew_id)
  expect by_crew.get(1) == Counts { called_back: 1, in_guarantee: 1 }
  expect by_crew.get(2) == Counts { lasted: 1 } and by_crew.get(3) == Counts {}
}

test "a callback that's left out of a tally still counts against its fix" {
  var by_crew = Tally<Int>()
  drain = History.of([visit_on(0), visit_on(5)])
  by_crew.add(drain, day(99), visit => if visit.visited_at < day(1) { visit.crew_id } else { none })
  expect by_crew.get(1) == Counts { called_back: 1 }
}
