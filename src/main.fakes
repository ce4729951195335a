// The server that every scene runs: the real one, beside an empty database, on a simulated network
// and clock. The clock starts on 2027-03-01. A file of scenes begins `with main`.
import keys { FakeKeys }
import server/db { Schema }
import server/scenarios { TestClient, as_user }
import server/test_db

with scenarios

const installer_token: Str = "the installer's token for tests"

// The test database accepts any client, so its password is empty.
with Keys, KeyChecks =
  FakeKeys.with_keys([("DATABASE_URL", "".bytes), ("INSTALLER_TOKEN", installer_token.bytes)])

pub fn with_server(scene: fn()) { test_db.run(main, database.Migrations.steps, scene) }

pub fn with_token(name: Str, token: Str) -> TestClient {
  as_user(name).with_header("authorization", "Bearer {token}")
}

pub fn installer() -> TestClient { with_token("installer", installer_token) }
