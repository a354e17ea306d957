// The crews that go out on calls.
import error
import json { Json }
import sql { Row }
import server/db { Tx }
import server/http { Created, SignedIn }
import server/row_ids { Id }
import server/verbs { Verbs }
import ./access { Crews }
import ./names { Name }

pub fn add_routes(edit router: http.Router<Text>) { router.change("POST /crews", add_crew) }

pub data Crew is Json, Row { id: Id<Crews>, name: Text }
data NewCrew is Json { name: Name }

fn add_crew(owner: SignedIn<Text>, edit tx: Tx, new: NewCrew) -> Created<Crew> {
  added = tx.execute_one<Crew>("""
    insert into {access.all_crews(owner)} (name, name_key)
    values ({new.name}, {names.key(new.name)})
    on conflict (name_key) do nothing returning *
    """)
  Created(added else fail error.conflict("A crew already has that name.", code: "duplicate"))
}
