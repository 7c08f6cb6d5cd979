// What the tests that run the whole server share. A scene begins on Monday 2027-03-01, at 09:00
// UTC.
import server/scenarios { TestClient, as_user }
import ./main

pub fn with_server(scene: fn()) {
  settings = [
    "OWNER_TOKENS=olga:owner-token-for-tests",
    "STAFF_TOKENS=sam:staff-token-for-tests",
  ]

  scenarios.run(main.main, settings: settings, scene)
}

pub fn with_token(name: Str, token: Str) -> TestClient {
  as_user(name).with_header("authorization", "Bearer {token}")
}

pub fn owner() -> TestClient { with_token("olga", "owner-token-for-tests") }
pub fn staff() -> TestClient { with_token("sam", "staff-token-for-tests") }
