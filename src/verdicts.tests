import ./samples { day, declined_on, repair_on, visit_on }
import ./work

fn outcomes(visits: [Visit], now: Moment) -> List<Outcome> {
  judge(History.of(visits), now).map(verdict => verdict.outcome)
}

test "a chain of callbacks is one episode, however long it runs" {
  verdicts = judge(History.of([0, 20, 40, 60, 200, 210].map(on => visit_on(on))), day(999))
  expect verdicts.map(verdict => verdict.episode_id) == [0, 0, 0, 0, 200, 200]
  expect verdicts[1].callback_of == 0 and verdicts[1].called_back_by == 40
  expect verdicts[3].outcome == :lasted and verdicts[4].callback_of is none
}

test "a visit isn't rated until its guarantee ends, even if it has already failed" {
  visits = [visit_on(0), visit_on(5)]
  expect outcomes(visits, day(30) - 1us) == [:in_guarantee, :in_guarantee]
  expect outcomes(visits, day(30)) == [:called_back, :in_guarantee]
  expect outcomes(visits, day(35)) == [:called_back, :lasted]
}

test "a declined repair excuses its own visit and the callbacks that follow, and none before" {
  visits = [visit_on(0), declined_on(5), visit_on(9), visit_on(12)]
  expect outcomes(visits, day(99)) == [:called_back, :excused, :excused, :excused]
  expect outcomes(visits, day(39)) == [:called_back, :excused, :excused, :in_guarantee]

  // The callback is still linked to the excused visit, and isn't passed back to the one before.
  expect judge(History.of(visits), day(99))[2].callback_of == 5
}

test "a declined repair earns no credit if the fix lasts" {
  expect outcomes([declined_on(0)], day(99)) == [:excused]
}

fn excuses(visits: [Visit], repairs: [history.RepairDone] = []) -> List<Int?> {
  judge(History.of(visits, repairs), day(0)).map(verdict => verdict.excused_by)
}

test "a repair ends an excuse if it's from the advice's very moment up to the callback's" {
  visits = [declined_on(5), Visit { ..visit_on(9), called_at: day(7) }, visit_on(12)]
  expect excuses(visits, [repair_on(4), repair_on(7, :descaling), repair_on(13)]) == [5, 5, 5]
  expect excuses(visits, [repair_on(each(5, 8, 9))]) == [5, none, none]
  expect excuses(visits, [repair_on(each(10, 12))]) == [5, 5, none]
}

test "advice is compared with the declined repair, even if a visit between advised nothing" {
  again = Visit { ..visit_on(12), advised_repair: :relining }
  expect excuses([declined_on(5), visit_on(9), again, visit_on(20)]) == [5, 5, 5, 5]
}

test "an excuse that has ended doesn't come back with its cause" {
  other_cause = Visit { ..visit_on(9), cause: :wipes }
  expect excuses([declined_on(5), other_cause, visit_on(12)]) == [5, none, none]
}

test "a second refusal takes the place of the first" {
  visits = [declined_on(5), Visit { ..declined_on(9), advised_repair: :descaling }, visit_on(12)]
  expect excuses(visits, [repair_on(10, :relining)]) == [5, 9, 9]
  expect excuses(visits, [repair_on(10, :descaling)]) == [5, 9, none]
}

fn advised_on(number: Int, repair: work.Repair = :relining) -> Visit {
  Visit { ..visit_on(number), advised_repair: repair }
}

test "a later refusal reaches back to advice, unless a repair is from its moment to the refusal's" {
  visits = [visit_on(1), advised_on(5), advised_on(9), declined_on(12)]
  expect excuses(visits, [repair_on(4), repair_on(7, :descaling), repair_on(13)])
    == [none, 12, 12, 12]
  expect excuses(visits, [repair_on(each(5, 8))]) == [none, none, 12, 12]
  expect excuses(visits, [repair_on(each(9, 10, 12))]) == [none, none, none, 12]
}

test "each kind of advice has its own next decision" {
  descaling = Visit { ..declined_on(9), advised_repair: :descaling }
  visits = [advised_on(1), advised_on(5, :descaling), visit_on(7), descaling, declined_on(12)]
  expect excuses(visits) == [12, 9, 9, 9, 12]
}

test "advice that was accepted isn't excused by a later refusal" {
  accepted = Visit { ..advised_on(5), repair_decision: :accepted }
  expect excuses([advised_on(1), accepted, declined_on(9)]) == [none, none, 9]
}

expect judge(History.of([]), day(0)).is_empty()
