// Helpers for the tests that run the real server on a simulated network, disk and clock.
import json
import server/scenarios { Reply, TestClient, anonymous, as_user }
import ./main

pub fn with_server(scene: fn()) {
  scenarios.run(main.main, settings: ["OWNER_NAME=owner", "OWNER_PASSWORD=owner password"], scene)
}

fn send_password(path: Str, name: Str) -> Reply {
  anonymous().post(path, "name={name}&password={name}+password", :form)
}

pub fn sign_up(name: Str) -> TestClient { as_user(name).with_login(send_password("/join", name)) }

pub fn log_in(name: Str) -> TestClient { as_user(name).with_login(send_password("/login", name)) }

pub fn id_of(person: TestClient) -> Text { person.get("/me").text_at("id") }

// Returns the reply's status.
pub fn add_release(engineer: TestClient, name: Str, branch: Str, follows: Str) -> Int {
  release = json.object().put("name", name).put("branch", branch).put("follows", follows)
  engineer.post("/releases", release.finish()).status()
}
