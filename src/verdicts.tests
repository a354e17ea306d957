import ./samples { day, declined_on, visit_on }

fn outcomes(visits: [Visit], now: Moment) -> List<Outcome> {
  judge(History.of(visits), now).map(verdict => verdict.outcome)
}

test "a chain of callbacks is one episode, however long it runs" {
  verdicts = judge(History.of([0, 20, 40, 60, 200, 210].map(on => visit_on(on))), day(999))
  expect verdicts.map(verdict => verdict.episode_id) == [0, 0, 0, 0, 200, 200]
  expect verdicts[1].callback_of == 0 and verdicts[1].called_back_by == 40
  expect verdicts[3].outcome == :lasted and verdicts[4].callback_of is none
}

test "a visit isn't rated until its guarantee ends, even if it has already failed" {
  visits = [visit_on(0), visit_on(5)]
  expect outcomes(visits, day(30) - 1us) == [:in_guarantee, :in_guarantee]
  expect outcomes(visits, day(30)) == [:called_back, :in_guarantee]
  expect outcomes(visits, day(35)) == [:called_back, :lasted]
}

test "a declined repair excuses its own visit and the callbacks that follow, and none before" {
  visits = [visit_on(0), declined_on(5), visit_on(9), visit_on(12)]
  expect outcomes(visits, day(99)) == [:called_back, :excused, :excused, :excused]
  expect outcomes(visits, day(39)) == [:called_back, :excused, :excused, :in_guarantee]

  // The callback is still linked to the excused visit, and isn't passed back to the one before.
  expect judge(History.of(visits), day(99))[2].callback_of == 5
}

test "a declined repair earns no credit if the fix lasts" {
  expect outcomes([declined_on(0)], day(99)) == [:excused]
}

expect judge(History.of([]), day(0)).is_empty()
