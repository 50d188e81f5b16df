// An administrator compares targets before choosing one.
//
//     1.0 - 1.1 - 1.2
//              \
//               2.0 - 2.1 - 2.2 - 2.3
import server/scenarios
import ./scenes {
  Account, Cast, add_client, add_release, copied, reversed, set_up_modules, shipped, with_server,
}

pub const release_names: [Str] = ["1.0", "1.1", "1.2", "2.0", "2.1", "2.2", "2.3"]

// Acme is going from 1.2 to 2.1, and has acknowledged B, C and D.
pub fn set_up() -> Cast {
  owner = set_up_modules()
  expect owner.post("/releases", `{"name":"1.0","branch":"1.x"}`).status() == 201
  for at in 1..release_names.size {
    follows = if release_names[at] == "2.0" { "1.1" } else { release_names[at - 1] }
    expect add_release(owner, release_names[at], "{release_names[at][..2]}x", follows) == 201
  }

  var cast = Cast { owner, acme: add_client(owner, "acme", "1.2", "2.1") }
  cast.post("A", [("1.2", copied), ("2.2", shipped)])
  cast.post("B", [("2.0", shipped)], action: "Migrate")
  cast.post("C", [("2.1", shipped), ("2.2", reversed("Off")), ("2.3", shipped)], action: "On")
  cast.post("D", [("1.0", shipped), ("2.1", reversed("Restore"))])
  cast.post("E", [("1.0", shipped), ("1.1", reversed()), ("1.2", copied), ("2.3", shipped)])
  cast.post("F", [("1.2", shipped)], module: "stock")
  for title in ["B", "C", "D"] { cast.acme.acknowledge(cast.ids[title]) }
  cast
}

data Row is Json {
  release: Text,
  branch: Text,
  new: Int,
  lost: Int,
  action_only: Int,
  missing: Int,
  actions: Int,
  unacknowledged: Int,
  dropped: Int,
}

// Reads the whole list of targets, and returns each row as its fields in order.
pub fn rows_of(client: Account, filters: Str = "", limit: Int = 100) -> List<Text> {
  client.read_all<Row>("/targets?{filters}", limit).map(row => {
    Row { release, branch, new, lost, action_only, missing, actions, unacknowledged, dropped } = row
    "{release} {branch} {new} {lost} {action_only} {missing} {actions} {unacknowledged} {dropped}"
  })
}

pub const every_row: List<Text> = [
  "1.0 1.x 0 1 0 1 0 0 3",
  "1.1 1.x 0 2 0 2 0 0 3",
  "1.2 1.x 0 0 0 0 0 0 3",
  "2.0 2.x 1 2 0 2 1 0 2",
  "2.1 2.x 2 3 0 2 3 0 0",
  "2.2 2.x 1 2 1 1 3 1 1",
  "2.3 2.x 2 1 0 0 4 1 1",
]

test "the list of targets counts each release's preview" with scenarios {
  with_server(() => {
    Cast { acme, .. } = set_up()
    expect rows_of(acme) == every_row and rows_of(acme, limit: 2) == every_row
    page = acme.get("/targets?limit=2")
    expect page.text_at("installed") == "1.2" and page.text_at("target") == "2.1"
    expect page.json_at("items.0")
      == `{"release":"1.0","branch":"1.x","new":0,"lost":1,"action_only":0,"missing":1,`
        + `"actions":0,"unacknowledged":0,"dropped":3}`
  })
}

test "filters keep some of the targets, and change no count" with scenarios {
  with_server(() => {
    var cast = set_up()
    cast.post("Unshipped", [])
    ids = cast.ids
    for (filters, kept) in [
      ("nothing_missing=true", "1.2 2.3"),
      ("nothing_missing=false&branch=&has=", release_names.join(" ")),
      ("branch=1.x", "1.0 1.1 1.2"),
      ("has={ids["A"]}", "1.2 2.2 2.3"),
      ("has={ids["C"]}&branch=2.x", "2.1 2.3"),
      ("has={ids["E"]}", "1.0 1.2 2.3"),
      ("has={ids["F"]}", "1.2"),
      ("has={ids["A"]}&branch=2.x&nothing_missing=true", "2.3"),
      ("has={ids["Unshipped"]}", ""),
    ] {
      rows = every_row.filter(row => kept.contains(row.cut(' ').0))
      expect rows_of(cast.acme, filters) == rows and rows_of(cast.acme, filters, limit: 1) == rows
    }

    expect cast.acme.get("/targets?has={ids["F"]}&branch=2.x").body
      == `{"installed":"1.2","target":"2.1","items":[],"next":null}`
  })
}

test "targets are in the order of the list of releases" with scenarios {
  with_server(() => {
    Cast { owner, acme, .. } = set_up()
    for (name, branch, follows) in [
      ("z", "0.x", "2.2"),
      ("a", "0.x", "z"),
      ("1.10", "1.x", "1.2"),
    ] {
      expect add_release(owner, name, branch, follows) == 201
    }

    (catalog, rows) = (owner.get("/releases"), rows_of(acme, limit: 3))
    expect rows.size == catalog.int_at("items.size")
    for at, row in rows { expect row.cut(' ').0 == catalog.text_at("items.{at}.name") }
  })
}
