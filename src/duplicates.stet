// Corrects an address or a drain's label, in a table that may have kept duplicates.
//
// Older builds told apart some names that now have the same key. An upgrade keeps all of those
// rows, since only the office can say which visits go where, and numbers them from 0 in the column
// `twin`. Each table's unique constraint is on the key together with `twin`, and a new row's `twin`
// is 0. So a name is taken for as long as one of the rows with its key has a `twin` of 0.
import error
import sql { Row }
import server/db { Tx }
import server/row
import ./access { Drains, Properties }
import ./names { Name }

pub trait HasTwins: sql.Named {
  const name_column: Sql
  const key_column: Sql
  const scope: Sql  // Two rows can only be duplicates if this is the same for both.
}

pub Properties is HasTwins {
  name_column = "address"
  key_column = "address_key"
  scope = "0"
}

pub Drains is HasTwins {
  name_column = "label"
  key_column = "label_key"
  scope = "property_id"
}

data Taken is Row { scope: Int, key: Text }

// Returns the corrected row. The reply is 404 if there's none, and 409 if the name is taken.
pub fn rename<T: HasTwins, R: Row + Owned>(
  edit tx: Tx,
  rows: sql.Writable<T, sql.Everyone>,
  id: Int,
  name: Name,
) -> R {
  before = error.found(
    tx.one<Taken>("select {T.scope} as scope, {T.key_column} as key from {rows} where id = {id}")
  )

  // A duplicate that's saved unchanged stays one. Any other name has to be free.
  renamed = row.required(tx.execute_one<R>("""
    update {rows}
    set {T.name_column} = {name}, {T.key_column} = {names.key(name)},
      twin = case when {T.name_column} = {name} then twin else 0 end
    where id = {id} returning *
    """))

  // If any row still has the old name, the first of them keeps it taken.
  tx.execute("""
    update {rows} set twin = 0
    where twin > 0 and id = (
      select same.id from {rows} same
      where {T.scope} = {before.scope} and {T.key_column} = {before.key}
      order by same.twin limit 1)
    """)
  renamed
}
