// The properties that the company serves, and the drain runs at each.
import error
import json { Json }
import sql { Row }
import server/db { Page, Tx }
import server/http { Created }
import server/row
import server/row_ids { Id }
import server/verbs { Verbs }
import ./access { Drains, Office, Properties }
import ./duplicates
import ./input { NoMore, Paging, QueryOnly }
import ./names { Name }

pub fn add_routes(edit router: http.Router<access.Identity>) {
  router.read("GET /properties", list_properties)
  router.change("POST /properties", add_property)
  router.query("GET /properties/:id", show_property)
  router.change("PUT /properties/:id", correct_property)
  router.query("GET /properties/:id/drains", list_drains)
  router.change("POST /properties/:id/drains", add_drain)
  router.query("GET /drains/:id", show_drain)
  router.change("PUT /drains/:id", correct_drain)
}

// ## Properties

data Property is Json, Row { id: Id<Properties>, address: Text }
data PropertyDetails is Json { address: Name }
data Search is http.Query { address: Text? }

fn list_properties(
  office: Office,
  search: Search,
  paging: Paging,
  _: QueryOnly<Search, Paging>,
) -> Page<Property> {
  rows = access.properties(office)
  part = search.address else return db.page<Property>(rows, "id", paging.page())

  // A property is always found by its own address, even one from an older build that has nothing
  // visible in it, or whose key the upgrade couldn't work out exactly.
  key = Name.of(copy part).map(name => names.key(name))
  matching = rows.where("address = {part} or strpos(address_key, {key}) > 0")
  page = db.page<Property>(matching, "id", paging.page())
  if key is none and page.items.is_empty() {
    fail input.invalid("address", "it must be 1 to 200 characters, and not blank")
  }

  page
}

fn show_property(office: Office, edit tx: Tx, id: Int) -> Property {
  error.found(tx.find<Property>(access.properties(office), id))
}

// A unique key refuses a second property with the same address, and the reply is then a 409.
fn add_property(office: Office, edit tx: Tx, new: PropertyDetails) -> Created<Property> {
  Created(row.required(tx.execute_one<Property>("""
    insert into {access.properties(office)} (address, address_key)
    values ({new.address}, {names.key(new.address)}) returning *
    """)))
}

fn correct_property(office: Office, edit tx: Tx, id: Int, new: PropertyDetails) -> Property {
  duplicates.rename<Properties, Property>(edit tx, access.properties(office), id, new.address)
}

// ## Drains

pub data Drain is Json, Row { id: Id<Drains>, property_id: Int, label: Text }
data DrainDetails is Json { label: Name }

fn list_drains(
  office: Office,
  edit tx: Tx,
  id: Int,
  paging: Paging,
  _: QueryOnly<Paging, NoMore>,
) -> Page<Drain> {
  property = show_property(office, edit tx, id)
  tx.page<Drain>(access.drains(office).where("property_id = {property.id}"), "id", paging.page())
}

pub fn show_drain(office: Office, edit tx: Tx, id: Int) -> Drain {
  error.found(tx.find<Drain>(access.drains(office), id))
}

// A unique key refuses a label that the property already has.
fn add_drain(office: Office, edit tx: Tx, id: Int, new: DrainDetails) -> Created<Drain> {
  property = show_property(office, edit tx, id)
  Created(row.required(tx.execute_one<Drain>("""
    insert into {access.drains(office)} (property_id, label, label_key)
    values ({property.id}, {new.label}, {names.key(new.label)}) returning *
    """)))
}

fn correct_drain(office: Office, edit tx: Tx, id: Int, new: DrainDetails) -> Drain {
  duplicates.rename<Drains, Drain>(edit tx, access.drains(office), id, new.label)
}
