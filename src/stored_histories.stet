// Reads drains' histories from the database. A history is always read whole, whoever is asking and
// whatever period they ask about, since any visit that was left out would move a callback.
import sql { Row }
import server/db { Tx }
import ./access { Owner, Repairs }
import ./facts { RepairDone, Visit }
import ./history { History }
import ./splitter { Splitter }
import ./work { Repair }

// A drain's repairs come with its first visit, so that one statement reads both at one moment.
data Entry is Row { visit: Visit, repair_kinds: List<Repair>?, repair_times: List<Moment>? }

fn Entry.repairs(self) -> List<RepairDone> {
  kinds = @repair_kinds else return []
  times = @repair_times else panic("every repair has a time")
  List.filled_by(kinds.size, at => RepairDone { repair: kinds[at], repaired_at: times[at] })
}

fn entries(repairs: sql.Rows<Repairs>) -> sql.Rows<Entry> {
  """
    select fact.*, done.repair_kinds, done.repair_times
    from {access.every_visit()} fact
    left join (
      select repair.drain_id,
        array_agg(repair.repair) as repair_kinds, array_agg(repair.repaired_at) as repair_times,
        (select min(own.visited_at) from {access.every_visit()} own
          where own.drain_id = repair.drain_id) as visited_at
      from {repairs}
      group by repair.drain_id
    ) done using (drain_id, visited_at)
    """
}

// Leaves out a drain that has no visits.
pub fn of_drains(edit tx: Tx, drain_ids: [Int]) -> List<History> {
  repairs = access.every_repair().where("drain_id = any({drain_ids})")
  rows = tx.all<Entry>("""
    select * from {entries(repairs)} entry
    where drain_id = any({drain_ids}) order by drain_id, visited_at
    """)

  var splitter = Splitter(), drains = List<History>()
  for entry in rows {
    if splitter.add(entry.visit, entry.repairs()) is some(drain) { drains.push(drain) }
  }

  if splitter.finish() is some(drain) { drains.push(drain) }
  drains
}

// Calls `f` with every drain that has a visit, as they all were at one moment. Only one drain is in
// memory at a time, so there can be any number of them.
pub fn each_drain(_: Owner, f: fn(History)) {
  var splitter = Splitter()
  db.each_batch<Entry>(
    "select * from {entries(access.every_repair())} entry order by drain_id, visited_at",
    batch => {
      for entry in batch {
        if splitter.add(entry.visit, entry.repairs()) is some(drain) { f(drain) }
      }
    },
  )

  if splitter.finish() is some(drain) { f(drain) }
}
