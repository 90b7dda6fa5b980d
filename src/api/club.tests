// What the routes' tests share: a simulated server, and its people.
import json
import server/scenarios { TestClient, anonymous, as_user }
import ../main

pub fn with_server(scene: fn()) {
  scenarios.run(main.main, settings: ["MANAGER_NAME=maja", "MANAGER_PASSWORD=maja password"], scene)
}

pub fn log_in(name: Str) -> TestClient {
  as_user(name)
    .with_login(anonymous().post("/login", "name={name}&password={name}+password", :form))
}

pub fn new_member_body(name: Str) -> Text {
  json.object().put("name", name).put("password", "{name} password").finish()
}

pub fn add_volunteer(manager: TestClient, name: Str) -> TestClient {
  expect manager.post("/members", new_member_body(name)).status() == 201
  log_in(name)
}

// Returns the new box's number.
pub fn receive(manager: TestClient, cards: Int) -> Int {
  manager.post("/boxes", json.object().put("label", "March").put("cards", cards).finish())
    .int_at("number")
}
