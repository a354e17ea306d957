// Addresses, labels and crews' names that an older build let in twice, and an upgrade kept.
import json
import keys
import tasks
import server/scenarios
import server/test_db
import ./scenes { OlderBuild, address_body, found_by, owner, with_upgrade }

with scenarios, Keys, keys.KeyChecks = scenes.test_keys()

const entered_twice: Sql = """
  insert into property (address, address_key) values
    ('9\u{a0}Elm Road', '9\u{a0}elm road'), ('9 Elm Road', '9 elm road'),
    ('3 O''Neil St', '3 o''neil st'), ('3 O’Neil St', '3 o’neil st'),
    ('7 O’Hara Road', '7 o’hara road');
  insert into crew (name, name_key) values
    ('Pat’s Crew', 'pat’s crew'), ('Pat‘s Crew', 'pat‘s crew'),
    ('Al’s Crew', 'al’s crew'), ('Al''s Crew', 'al''s crew')
  """

test "a search lists both of a pair that an older build let in, and neither can be added again" {
  with_upgrade(each(OlderBuild.first_version, :before_twins), entered_twice, () => {
    expect owner().get("/properties").int_at("items.size") == 5
    for part in ["9\u{a0}Elm Road", "9 Elm Road", "9 elm"] { expect found_by(part) == [1, 2] }
    for part in ["O'Neil", "O’Neil"] { expect found_by(part) == [3, 4] }
    expect found_by("O'Hara") == [5]
    for address in ["9 ELM ROAD", "3 O‘Neil St", "7 O'Hara Road"] {
      expect owner().post("/properties", address_body(address)).status() == 409
    }

    expect owner().get("/crews").int_at("items.size") == 4
    for body in [`{"name":"Pat's Crew"}`, `{"name":"Al‘s Crew"}`] {
      expect owner().post("/crews", body).status() == 409
    }
  })
}

// Each of these is spelled in many ways, with the keys that the first version gave them. Property 1
// has a drain for each too.
const many_spellings: Sql = """
  insert into property (address, address_key)
    select address, lower(address collate "C")
    from unnest(array['Elm', 'Café', 'O’Neil', 'O‘Neil', 'O''Neil']) with ordinality streets (street, s),
      unnest(array[' ', '\u{a0}', '\u{3000}', ' \u{200b}']) with ordinality gaps (gap, g),
      unnest(array['', '\u{ad}']) with ordinality marks (mark, m),
      concat('9', gap, street, mark, ' Road') address
    order by s, g, m;
  insert into drain (property_id, label, label_key)
    select 1, address, address_key from property order by id
  """

// Returns the names in order of id, which starts at 1.
fn stored(query: Sql) -> List<Text> {
  test_db.rows(query).map(row => row[0] else panic("no name is null"))
}

fn ids_where(all: [Text], is_wanted: fn(Str) -> Bool) -> List<Int> {
  List.filled_by(all.size, at => at + 1).filter(id => is_wanted(all[id - 1]))
}

const addresses: Sql = "select address from property order by id"
const labels: Sql = "select label from drain order by id"

// This fails if names come to be compared in a new way, and no migration follows.
test "after an upgrade, each address and label has the key that it would be given today" {
  with_upgrade(:first_version, many_spellings, () => {
    expect stored("select address_key from property order by id")
      == stored(addresses).map(name => names.key(name))
    expect stored("select label_key from drain order by id")
      == stored(labels).map(name => names.key(name))
  })
}

type Offset = Int where 0 <= it <= 15

test "after an upgrade, a search lists exactly the addresses that have its text" (
  pieces: [(u8, Offset, Offset); 20],
) {
  with_upgrade(:first_version, many_spellings, () => {
    all = stored(addresses)
    parts = pieces.map(((pick, start, size)) => {
      chars = all[pick % all.size].char_list()
      chars[start % chars.size..].first_items(size + 1).map(char => "{char}").join("")
    })

    for part in all + parts.filter(each => names.Name.of(each) is not none) {
      expect found_by(part) == ids_where(all, name => names.key(name).contains(names.key(part)))
    }
  })
}

test "a name stays taken until the last of its duplicates is corrected, in any order" (
  picks: [u8; 8],
) {
  (field, query, path, new_path) = each(
    ("address", addresses, "/properties", "/properties"),
    ("label", labels, "/drains", "/properties/1/drains"),
  )

  with_upgrade(:first_version, many_spellings, () => {
    (all, taken) = (stored(query), json.object().put(field, "9 ELM ROAD").finish())
    var twins = ids_where(all, name => names.key(name) == "9 elm road")
    for pick in picks {
      expect owner().post(new_path, taken).status() == 409
      id = twins.remove(pick % twins.size)
      for name in [all[id - 1], "Corrected {id}"] {
        expect owner().put("{path}/{id}", json.object().put(field, name).finish()).status() == 200
      }
    }

    expect owner().post(new_path, taken).status() == 201
  })
}

test "a duplicate can't be respelled as its twin, even as the others are corrected at once" {
  with_upgrade(:first_version, many_spellings, () => {
    expect owner().put("/properties/2", address_body("9 ELM ROAD")).status() == 409
    expect owner().put("/properties/1", address_body("9 ELM ROAD")).status() == 200

    statuses = tasks.map_index(8, at => {
      if at == 7 {
        return owner().post("/properties", address_body("9 Elm Road")).status()
      }

      owner().put("/properties/{at + 1}", address_body("Corrected {at}")).status()
    })

    expect statuses == [200, 200, 200, 200, 200, 200, 200, 409] and found_by("9 elm") == [8]
    expect owner().post("/properties", address_body("9 Elm Road")).status() == 409
  })
}

const two_sinks_at_each: Sql = """
  insert into property (address, address_key) values ('Inn', 'inn'), ('Pub', 'pub');
  insert into drain (property_id, label, label_key) values
    (1, 'Chef''s sink', 'chef''s sink'), (1, 'Chef’s sink', 'chef’s sink'),
    (2, 'Chef''s sink', 'chef''s sink'), (2, 'Chef’s sink', 'chef’s sink')
  """

test "a label is only kept taken by the duplicates at its own property" {
  with_upgrade(:first_version, two_sinks_at_each, () => {
    sink = `{"label":"CHEF'S SINK"}`
    expect owner().put("/drains/3", `{"label":"Yard"}`).status() == 200
    expect owner().post("/properties/2/drains", sink).status() == 409
    expect owner().put("/drains/4", `{"label":"Bar"}`).status() == 200
    expect owner().post("/properties/2/drains", sink).status() == 201

    expect owner().post("/properties/1/drains", sink).status() == 409
    expect owner().put("/drains/1", `{"label":"Yard"}`).status() == 200
    expect owner().post("/properties/1/drains", sink).status() == 409
  })
}

// The first has nothing visible. In the second, today's key puts the accents in another order.
const odd_addresses: Sql = """
  insert into property (address, address_key) values
    ('\u{200b}', '\u{200b}'), ('\u{3b1}\u{345}\u{200b}\u{301}', '\u{3b1}\u{3b9}\u{200b}\u{301}')
  """

test "even the oddest address that the first version let in finds its own property" {
  with_upgrade(:first_version, odd_addresses, () => {
    expect stored(addresses).map(address => found_by(address)) == [[1], [2]]
    for blank in [" ", "\u{200c}", "a".repeat(201)] {
      refused = owner().get("/properties?address={blank.percent_encode()}")
      expect refused.status() == 400 and refused.text_at("field") == "address"
      expect refused.text_at("error") == "address: it must be 1 to 200 characters, and not blank"
    }
  })
}
