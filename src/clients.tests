// Helpers for the tests that run the real server on a simulated network, disk and clock.
import json
import server/scenarios { TestClient, anonymous, as_user }
import ./main

pub fn with_server(scene: fn()) { scenarios.run(main.main, scene) }

pub fn sign_up(name: Str) -> TestClient {
  as_user(name).with_login(anonymous().post("/join", "name={name}&password={name}+password", :form))
}

// Returns the new team's path.
pub fn create_team(owner: TestClient, name: Str) -> Text {
  "/teams/{owner.post("/teams", json.object().put("name", name).finish()).text_at("id")}"
}

// Returns the path of the membership.
pub fn add_member(owner: TestClient, team: Str, member: TestClient, role: Str = "member") -> Text {
  seat = "{team}/members/{member.get("/me").text_at("id")}"
  expect owner.put(seat, json.object().put("role", role).finish()).status() == 200
  seat
}
