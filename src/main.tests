// These tests run the real server beside an empty database, on a simulated network and clock. The
// clock starts on 2027-03-01.
import keys { FakeKeys }
import server/db { Schema }
import server/scenarios { TestClient, anonymous, as_user }
import server/test_db

with scenarios

const installer_token: Str = "the installer's token for tests"

// The test database accepts any client, so its password is empty.
with Keys, KeyChecks =
  FakeKeys.with_keys([("DATABASE_URL", "".bytes), ("INSTALLER_TOKEN", installer_token.bytes)])

fn with_server(scene: fn()) { test_db.run(main, database.Migrations.steps, scene) }

fn with_token(name: Str, token: Str) -> TestClient {
  as_user(name).with_header("authorization", "Bearer {token}")
}

fn installer() -> TestClient { with_token("installer", installer_token) }

test "only the installer adds a building, and each has its own name" {
  with_server(() => {
    body = `{"name":"Durango 12"}`
    expect anonymous().post("/buildings", body).status() == 401
    expect with_token("stranger", "a guess at the token").post("/buildings", body).status() == 401
    expect installer().post("/buildings", body).status() == 201
    expect installer().post("/buildings", body).status() == 409
  })
}
