// Lasting work that has been done on a drain. It isn't a visit, so it has no call, crew or
// guarantee.
import json { Json }
import sql { Row }
import server/db { Page, Tx }
import server/http { Created }
import server/row
import server/row_ids { Id }
import server/verbs { Verbs }
import ./access { Office, Repairs }
import ./clock
import ./input { FreeText, NoMore, Paging, QueryOnly }
import ./properties
import ./work { Repair }

pub fn add_routes(edit router: http.Router<access.Identity>) {
  router.query("GET /drains/:id/repairs", list_repairs)
  router.change("POST /drains/:id/repairs", record_repair)
  router.change("DELETE /repairs/:id", remove_repair)
}

data RepairRecord is Json, Row {
  id: Id<Repairs>,
  drain_id: Int,
  repair: Repair,
  repaired_at: Moment,
  notes: Text,
}

fn list_repairs(
  office: Office,
  edit tx: Tx,
  id: Int,
  paging: Paging,
  _: QueryOnly<Paging, NoMore>,
) -> Page<RepairRecord> {
  drain = properties.show_drain(office, edit tx, id)
  rows = access.repairs(office).where("drain_id = {drain.id}")
  tx.page<RepairRecord>(rows, "id desc", paging.page())
}

data NewRepair is Json { repair: Repair, repaired_at: Moment?, notes: FreeText = "" }

fn record_repair(office: Office, edit tx: Tx, id: Int, new: NewRepair) -> Created<RepairRecord> {
  drain = properties.show_drain(office, edit tx, id)
  now = clock.now(edit tx)
  repaired_at = new.repaired_at else now
  input.check_time("repaired_at", repaired_at, now)

  // A unique key refuses a second repair with the same drain, kind and time, with a 409.
  Created(row.required(tx.execute_one<RepairRecord>("""
    insert into {access.repairs(office)} (drain_id, repair, repaired_at, notes)
    values ({drain.id}, {new.repair}, {repaired_at}, {new.notes}) returning *
    """)))
}

fn remove_repair(office: Office, edit tx: Tx, id: Int) {
  tx.must_change("delete from {access.repairs(office)} where id = {id}")
}
