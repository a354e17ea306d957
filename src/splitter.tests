import sim
import tasks
import ./samples { visit_on }

fn visit_to(drain_id: Int, on: Int) -> Visit { Visit { ..visit_on(on), drain_id } }

test "a drain's history is returned when the next drain begins" {
  var splitter = Splitter()
  expect splitter.add(visit_to(1, 5)) is none
  expect splitter.add(visit_to(1, 9)) is none
  expect splitter.add(visit_to(4, 2)) == History.of([visit_to(1, 5), visit_to(1, 9)])
  expect splitter.finish() == History.of([visit_to(4, 2)])
}

test "rows that are out of order stop a report, and don't make it wrong" {
  misplaced = each(visit_to(1, 7), visit_to(2, 6), visit_to(2, 5))
  sim.allow_panics(1)
  expect tasks.isolated(() => {
    var splitter = Splitter()
    for visit in [visit_to(1, 5), visit_to(2, 6), misplaced] { _ = splitter.add(visit) }
  }) fails tasks.StopReport { .. }
}

test "each drain keeps the repairs that came with its first visit" {
  relined = [samples.repair_on(7)]
  var splitter = Splitter()
  _ = (splitter.add(visit_to(1, 5), relined), splitter.add(visit_to(1, 9)))
  expect splitter.add(visit_to(2, 5)) == History.of([visit_to(1, 5), visit_to(1, 9)], relined)
  expect splitter.add(visit_to(3, 5), relined) == History.of([visit_to(2, 5)])
  expect splitter.finish() == History.of([visit_to(3, 5)], relined)
}

expect Splitter().finish() is none
