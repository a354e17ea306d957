// Reads drains' histories from the database. A history is always read whole, whoever is asking and
// whatever period they ask about, since any visit that was left out would move a callback.
import server/db { Tx }
import ./access { Owner }
import ./history { History, Visit }
import ./splitter { Splitter }

// Leaves out a drain that has no visits.
pub fn of_drains(edit tx: Tx, drain_ids: [Int]) -> List<History> {
  visits = tx.all<Visit>("""
    select * from {access.every_visit()} fact
    where drain_id = any({drain_ids}) order by drain_id, visited_at
    """)

  visits.chunks_by(visit => visit.drain_id).map(run => History.of(run))
}

// Calls `f` with every drain that has a visit, as they all were at one moment. Only one drain is in
// memory at a time, so there can be any number of them.
pub fn each_drain(_: Owner, f: fn(History)) {
  var rows = Splitter()
  db.each_batch<Visit>(
    "select * from {access.every_visit()} fact order by drain_id, visited_at",
    batch => {
      for visit in batch {
        if rows.add(visit) is some(drain) { f(drain) }
      }
    },
  )

  if not rows.current.visits.is_empty() { f(rows.current) }
}
