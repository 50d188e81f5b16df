// Helpers for the tests that run the real server on a simulated network, disk and clock.
import json { Json }
import server/scenarios { Reply, TestClient, anonymous, as_user }
import ./main

pub fn with_server(scene: fn()) {
  scenarios.run(main.main, settings: ["OWNER_NAME=owner", "OWNER_PASSWORD=owner password"], scene)
}

fn send_password(path: Str, name: Str) -> Reply {
  anonymous().post(path, "name={name}&password={name}+password", :form)
}

pub fn sign_up(name: Str) -> TestClient { as_user(name).with_login(send_password("/join", name)) }

pub fn log_in(name: Str) -> TestClient { as_user(name).with_login(send_password("/login", name)) }

pub fn id_of(person: TestClient) -> Text { person.get("/me").text_at("id") }

pub fn make_engineer(owner: TestClient, person: TestClient) {
  expect owner.put("/engineers/{id_of(person)}", "").status() == 204
}

pub fn dismiss_engineer(owner: TestClient, person: TestClient) {
  expect owner.delete("/engineers/{id_of(person)}").status() == 204
}

pub fn add_administrator(engineer: TestClient, person: TestClient, client_path: Str) {
  expect engineer.put("{client_path}/administrators/{id_of(person)}", "").status() == 204
}

// Restarts the server with this OWNER_NAME, and the password that `log_in` sends.
pub fn restart_with_owner(name: Str) {
  scenarios.start(["OWNER_NAME={name}", "OWNER_PASSWORD={name} password"])
}

// Returns the reply's status.
pub fn add_release(engineer: TestClient, name: Str, branch: Str, follows: Str) -> Int {
  release = json.object().put("name", name).put("branch", branch).put("follows", follows)
  engineer.post("/releases", release.finish()).status()
}

// Registers the modules payroll and stock. Returns the owner, as an engineer.
pub fn set_up_modules() -> TestClient {
  owner = log_in("owner")
  expect owner.post("/modules", `{"name":"payroll","title":"Payroll"}`).status() == 201
  expect owner.post("/modules", `{"name":"stock","title":"Stock"}`).status() == 201
  owner
}

// The same, and these releases too.
//
//     1.0 - 1.1 - 1.2
//        \
//         2.0 - 2.1 - 2.2
pub fn set_up_catalog() -> TestClient {
  owner = set_up_modules()
  expect owner.post("/releases", `{"name":"1.0","branch":"1.x"}`).status() == 201
  expect add_release(owner, "1.1", "1.x", follows: "1.0") == 201
  expect add_release(owner, "1.2", "1.x", follows: "1.1") == 201
  expect add_release(owner, "2.0", "2.x", follows: "1.0") == 201
  expect add_release(owner, "2.1", "2.x", follows: "2.0") == 201
  expect add_release(owner, "2.2", "2.x", follows: "2.1") == 201
  owner
}

// Posts a fix, and returns its id.
pub fn post_change(
  engineer: TestClient,
  title: Str,
  modules: List<Text> = ["payroll"],
  action: Text? = none,
) -> Text {
  post = json.object().put("title", title).put("kind", "fix").put("modules", modules)
  engineer.post("/changes", post.put("action", action).finish()).text_at("id")
}

pub const shipped = `{"event":"shipped"}`
pub const copied = `{"event":"copied"}`

pub fn reversed(action: Text? = none) -> Text {
  json.object().put("event", "reversed").put("action", action).finish()
}

pub fn record(engineer: TestClient, change: Str, release: Str, happening: Str) {
  expect engineer.put("/changes/{change}/history/{release}", happening).status() == 200
}

// Adds a client that nobody administers, and returns its path.
pub fn register_client(
  engineer: TestClient,
  name: Str,
  installed: Str,
  target: Str,
  modules: List<Text> = ["payroll"],
) -> Text {
  client = json.object().put("name", name).put("installed", installed).put("target", target)
  "/clients/{engineer.post("/clients", client.put("modules", modules).finish()).text_at("id")}"
}

// A client's path, and the administrator who acts for it.
pub data Account { path: Text, admin: TestClient }

// Adds a client with one administrator, who has the client's name.
pub fn add_client(
  engineer: TestClient,
  name: Str,
  installed: Str,
  target: Str,
  modules: List<Text> = ["payroll"],
) -> Account {
  path = register_client(engineer, name, installed, target, modules)
  admin = sign_up(name)
  add_administrator(engineer, admin, path)
  Account { path, admin }
}

// `path` is what follows the client's own.
pub fn Account.get(self, path: Str = "") -> Reply { @admin.get("{@path}{path}") }

pub fn Account.entry(self, change: Str) -> Reply { @get("/notes/{change}") }

pub fn Account.version(self, change: Str) -> Text { @entry(change).text_at("version") }

pub fn Account.is_acknowledged(self, change: Str) -> Bool {
  @entry(change).json_at("acknowledged") != "null"
}

// With no `version`, it sends the one that the entry has now.
pub fn Account.send_acknowledgment(self, change: Str, version: Str? = none) -> Reply {
  seen = json.object().put("version", version else @version(change)).finish()
  @admin.put("{@path}/notes/{change}/acknowledgment", seen)
}

pub fn Account.acknowledge(self, change: Str) {
  expect @send_acknowledgment(change).status() == 200
}

pub fn Account.change_upgrade(self, patch: Str) {
  expect @admin.patch(@path, patch).status() == 200
}

pub fn Account.set_target(self, release: Str) {
  @change_upgrade(json.object().put("target", release).finish())
}

pub fn Account.ask(self, change: Str, text: Str) -> Reply {
  @admin.post("{@path}/notes/{change}/questions", json.object().put("text", text).finish())
}

// The engineer, the client and the changes that a test is about. `ids` has each change by its
// title.
pub data Cast { owner: TestClient, acme: Account, ids: Map<Text, Text> = Map() }

// Posts a fix, and records what happened to it in each of these releases.
pub fn Cast.post(
  edit self,
  title: Str,
  history: [(Str, Text)],
  action: Text? = none,
  module: Str = "payroll",
) {
  id = post_change(@owner, title, [module], action)
  for (release, happening) in history { record(@owner, id, release, happening) }
  @ids[title] = id
}

// Fix A is shipped in 2.1 and copied to 1.1. Acme goes from 1.0 to 2.2, and Ann administers it.
pub fn set_up_acme() -> Cast {
  owner = set_up_catalog()
  var cast = Cast { owner, acme: add_client(owner, "ann", "1.0", "2.2") }
  cast.post("A", [("2.1", shipped), ("1.1", copied)], action: "Recalculate")
  cast
}

// The same, but A is a feature, the branches end at 1.1 and 2.1, and Acme uses both modules.
pub fn set_up_feature() -> Cast {
  cast = set_up_acme()
  expect cast.owner.patch("/changes/{cast.ids["A"]}", `{"kind":"feature"}`).status() == 200
  cast.acme.change_upgrade(`{"target":"2.1","modules":["payroll","stock"]}`)
  for release in ["1.2", "2.2"] {
    expect cast.owner.delete("/releases/{release}").status() == 204
  }

  cast
}

// This isn't the server's own type, so that a mistake in that one shows.
data Page<T> { items: List<T>, next: Text? }
Page<T: Json + Owned> is Json

fn page_of<T: Json + Owned>(reply: Reply) -> Page<T> {
  expect reply.status() == 200
  json.decode<Page<T>>(reply.body)
}

pub fn items_of<T: Json + Owned + Copy>(reply: Reply) -> List<T> { page_of<T>(reply).items }

// Reads a whole list, and expects each page to be full but the last, which mustn't be an empty one
// after others. `path` may have a query.
pub fn read_all<T: Json + Owned + Copy>(reader: TestClient, path: Str, limit: Int) -> List<T> {
  separator = if path.has('?') { "&" } else { "?" }
  var items = List<T>(), from = ""
  loop {
    page = page_of<T>(reader.get("{path}{separator}limit={limit}&from={from}"))
    expect page.items.size <= limit and (items.is_empty() or not page.items.is_empty())
    items.extend(page.items)
    from = page.next else return items
    expect page.items.size == limit
  }
}

pub fn Account.read_all<T: Json + Owned + Copy>(self, path: Str, limit: Int) -> List<T> {
  read_all<T>(@admin, "{@path}{path}", limit)
}
