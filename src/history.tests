import ./samples { day, visit_on }

test "a callback is charged to the latest earlier visit alone" {
  drain = History.of([visit_on(0), visit_on(5), visit_on(10)])
  expect drain.charged_to(0) is none and drain.charged_to(1) == 0 and drain.charged_to(2) == 1
  expect drain.callback(0) == 1 and drain.callback(1) == 2 and drain.callback(2) is none
}

test "a guarantee ends exactly 30 days after its visit" {
  last_moment = day(30) - 1us
  just_in = Visit { ..visit_on(30), called_at: last_moment, visited_at: last_moment }
  expect History.of([visit_on(0), just_in]).charged_to(1) == 0
  expect History.of([visit_on(0), visit_on(30)]).charged_to(1) is none
}

test "a call on the last night is a callback, even if the crew comes later" {
  late = Visit { ..visit_on(31), called_at: day(30) - 1h }
  expect History.of([visit_on(0), late]).charged_to(1) == 0
}

test "a call from before a fix only counts if the crew returns within its guarantee" {
  expect History.of([visit_on(1), Visit { ..visit_on(2), called_at: day(0) }]).charged_to(1) == 0
  stale = Visit { ..visit_on(90), called_at: day(0) }
  expect History.of([visit_on(1), stale]).charged_to(1) is none
}

test "another crew's call from just before a fix isn't its callback, but can join its episode" {
  early = Visit { ..visit_on(2), crew_id: 2, called_at: day(1) - 1us }
  drain = History.of([visit_on(1), early])
  expect drain.charged_to(1) is none and drain.callback(0) is none and drain.continues_episode(1)
  expect History.of([visit_on(1), Visit { ..early, called_at: day(1) }]).charged_to(1) == 0
  expect not History.of([visit_on(1), Visit { ..early, visited_at: day(31) }]).continues_episode(1)
}

test "an older visit with a longer guarantee isn't charged in place of the latest" {
  long = Visit { ..visit_on(0), guarantee_days: 365 }
  expect History.of([long, visit_on(40), visit_on(100)]).charged_to(2) is none
}
