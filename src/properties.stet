// The properties that the company serves, and the drain runs at each.
import error
import json { Json }
import sql { Row }
import server/db { Page, Tx }
import server/http { Created }
import server/row
import server/row_ids { Id }
import server/verbs { Verbs }
import ./access { Drains, Office, Properties }
import ./duplicates
import ./input { NoMore, Paging, QueryOnly }
import ./names { Name }

pub fn add_routes(edit router: http.Router<access.Identity>) {
  router.read("GET /properties", list_properties)
  router.change("POST /properties", add_property)
  router.query("GET /properties/:id", show_property)
  router.change("PUT /properties/:id", correct_property)
  router.query("GET /properties/:id/drains", list_drains)
  router.change("POST /properties/:id/drains", add_drain)
  router.query("GET /drains/:id", show_drain)
  router.change("PUT /drains/:id", correct_drain)
}

// ## Properties

data Property is Json, Row { id: Id<Properties>, address: Text }
data PropertyDetails is Json { address: Name }

// The same query, as it was sent and once it has been checked.
data RawSearch is http.Query { address: Text? }
data Search is http.Query { address: Name? }

// A property is always found by its own address, whatever an older build let in.
fn list_properties(
  office: Office,
  raw: RawSearch,
  search: http.Later<Search>,
  paging: Paging,
  _: QueryOnly<Search, Paging>,
) -> Page<Property> {
  rows = access.properties(office)

  // An old address may have nothing visible in it, so it's looked up before it would be refused.
  if raw.address is some(text) and Name.of(copy text) is none {
    exact = db.page<Property>(rows.where("address = {text}"), "id", paging.page())
    if not exact.items.is_empty() { return exact }
  }

  // The address is compared too, since the upgrade couldn't work out every old key exactly.
  part = search.read().address else return db.page<Property>(rows, "id", paging.page())
  matching = rows.where("address = {part} or strpos(address_key, {names.key(part)}) > 0")
  db.page<Property>(matching, "id", paging.page())
}

fn show_property(office: Office, edit tx: Tx, id: Int) -> Property {
  error.found(tx.find<Property>(access.properties(office), id))
}

// A unique key refuses a second property with the same address, and the reply is then a 409.
fn add_property(office: Office, edit tx: Tx, new: PropertyDetails) -> Created<Property> {
  Created(row.required(tx.execute_one<Property>("""
    insert into {access.properties(office)} (address, address_key)
    values ({new.address}, {names.key(new.address)}) returning *
    """)))
}

fn correct_property(office: Office, edit tx: Tx, id: Int, new: PropertyDetails) -> Property {
  duplicates.rename<Properties, Property>(edit tx, access.properties(office), id, new.address)
}

// ## Drains

pub data Drain is Json, Row { id: Id<Drains>, property_id: Int, label: Text }
data DrainDetails is Json { label: Name }

fn list_drains(
  office: Office,
  edit tx: Tx,
  id: Int,
  paging: Paging,
  _: QueryOnly<Paging, NoMore>,
) -> Page<Drain> {
  property = show_property(office, edit tx, id)
  tx.page<Drain>(access.drains(office).where("property_id = {property.id}"), "id", paging.page())
}

pub fn show_drain(office: Office, edit tx: Tx, id: Int) -> Drain {
  error.found(tx.find<Drain>(access.drains(office), id))
}

// A unique key refuses a label that the property already has.
fn add_drain(office: Office, edit tx: Tx, id: Int, new: DrainDetails) -> Created<Drain> {
  property = show_property(office, edit tx, id)
  Created(row.required(tx.execute_one<Drain>("""
    insert into {access.drains(office)} (property_id, label, label_key)
    values ({property.id}, {new.label}, {names.key(new.label)}) returning *
    """)))
}

fn correct_drain(office: Office, edit tx: Tx, id: Int, new: DrainDetails) -> Drain {
  duplicates.rename<Drains, Drain>(edit tx, access.drains(office), id, new.label)
}
