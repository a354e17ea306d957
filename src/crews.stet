// The crews that go out on calls.
import error
import json { Json }
import sql { Row }
import server/db { Page, Tx }
import server/http { Created }
import server/row_ids { Id }
import server/verbs { Verbs }
import ./access { Crews, Owner, User }
import ./input { NoMore, Paging, QueryOnly }
import ./names { Name }

pub fn add_routes(edit router: http.Router<access.Identity>) {
  router.read("GET /crews", list_crews)
  router.change("POST /crews", add_crew)
}

pub data Crew is Json, Row { id: Id<Crews>, name: Text }
data NewCrew is Json { name: Name }

fn list_crews(_: User, paging: Paging, _: QueryOnly<Paging, NoMore>) -> Page<Crew> {
  db.page<Crew>(access.crews(), "id", paging.page())
}

fn add_crew(owner: Owner, edit tx: Tx, new: NewCrew) -> Created<Crew> {
  added = tx.execute_one<Crew>("""
    insert into {access.all_crews(owner)} (name, name_key)
    values ({new.name}, {names.key(new.name)})
    on conflict (name_key) do nothing returning *
    """)
  Created(added else fail error.conflict("A crew already has that name.", code: "duplicate"))
}

// Refuses a body whose `crew_id` names no crew.
pub fn check_exists(edit tx: Tx, crew_id: Int?) {
  if crew_id is some(id) and tx.find<Crew>(access.crews(), id) is none {
    fail input.invalid("crew_id", "isn't a crew")
  }
}

// No crew is ever deleted, so this has the crew of every visit that was read before it.
pub fn names_by_id() -> Map<Int, Text> {
  all_crews = db.all<Crew>("select * from {access.crews()} order by id")
  Map.of(all_crews, crew => (crew.id.value, crew.name))
}
