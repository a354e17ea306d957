// Reads drains' histories from the database. A history is always read whole, whoever is asking and
// whatever period they ask about, since any visit that was left out would move a callback.
import server/db { Tx }
import ./access
import ./history { History, Visit }

// Leaves out a drain that has no visits.
pub fn of_drains(edit tx: Tx, drain_ids: [Int]) -> List<History> {
  visits = tx.all<Visit>("""
    select * from {access.every_visit()} fact
    where drain_id = any({drain_ids}) order by drain_id, visited_at
    """)

  visits.chunks_by(visit => visit.drain_id).map(run => History.of(run))
}
