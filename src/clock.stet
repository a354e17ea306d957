// The time comes from the database, so that every copy of the server agrees on it.
import server/db { Tx }
import server/row

// It's the same throughout a transaction.
pub fn now(edit tx: Tx) -> Moment { row.required(tx.one<Moment>("select now()")) }

// A report reads its rows in a snapshot of its own, and so has no transaction to ask.
pub fn now_for_report() -> Moment { row.required(db.one<Moment>("select now()")) }
