// These tests run the real server beside an empty database, on a simulated network and clock. The
// clock starts on 2027-03-01.
import json
import keys { FakeKeys }
import server/db { Schema }
import server/scenarios { TestClient, anonymous, as_user }
import server/test_db

with scenarios

const installer_token: Str = "the installer's token for tests"

// The test database accepts any client, so its password is empty.
with Keys, KeyChecks =
  FakeKeys.with_keys([("DATABASE_URL", "".bytes), ("INSTALLER_TOKEN", installer_token.bytes)])

fn with_server(scene: fn()) { test_db.run(main, database.Migrations.steps, scene) }

fn with_token(name: Str, token: Str) -> TestClient {
  as_user(name).with_header("authorization", "Bearer {token}")
}

fn installer() -> TestClient { with_token("installer", installer_token) }

// Sends a request that has to add something, and returns its id.
fn add(client: TestClient, path: Str, body: Str) -> Int {
  reply = client.post(path, body)
  expect reply.status() == 201
  reply.int_at("id")
}

fn named(name: Str) -> Text { json.object().put("name", name).finish() }

// Returns the new building's path.
fn add_building(name: Str) -> Text { "/buildings/{add(installer(), "/buildings", named(name))}" }

// Adds a resident of the apartment, or a caretaker if there's none.
fn add_person(building: Str, name: Str, apartment_id: Int? = none) -> TestClient {
  role = if apartment_id is none { "caretaker" } else { "resident" }
  body =
    json.object().put("name", name).put("role", role).put("apartment_id", apartment_id).finish()
  id = add(installer(), "{building}/people", body)
  with_token(name, installer().post("{building}/people/{id}/token", "").text_at("token"))
}

// ## Buildings and people

test "only the installer adds a building, and each has its own name" {
  with_server(() => {
    body = `{"name":"Durango 12"}`
    expect anonymous().post("/buildings", body).status() == 401
    expect with_token("stranger", "a guess at the token").post("/buildings", body).status() == 401
    expect installer().post("/buildings", body).status() == 201
    expect installer().post("/buildings", body).status() == 409
  })
}

test "a person sees only their own building, until their token is replaced or they're removed" {
  with_server(() => {
    (durango, _) = (add_building("Durango 12"), add_building("Sonora 80"))
    (chuy, lupe) = (add_person(durango, "Chuy"), add_person(durango, "Lupe"))
    expect installer().get("/buildings").int_at("items.size") == 2
    expect chuy.get("/buildings").json_at("items") == `[{"id":1,"name":"Durango 12"}]`
    expect chuy.post("{durango}/people/2/token", "").status() == 403

    expect installer().post("{durango}/people/1/token", "").status() == 201
    expect installer().delete("{durango}/people/2").status() == 204
    expect chuy.get("/buildings").status() == 401 and lupe.get("/buildings").status() == 401
  })
}

test "a resident lives in one of the building's own apartments" {
  with_server(() => {
    (durango, sonora) = (add_building("Durango 12"), add_building("Sonora 80"))
    apartment = add(installer(), "{durango}/apartments", named("101"))
    ana = `{"name":"Ana","role":"resident","apartment_id":1}`
    expect installer().post("{durango}/people", `{"name":"Ana","role":"resident"}`).status() == 400
    expect installer().post("{sonora}/people", ana).status() == 409
    expect installer().post("/buildings/3/people", ana).status() == 404
    expect installer().post("{durango}/people", ana).status() == 201
    expect installer().get("{durango}/people").text_at("items.0.name") == "Ana"
    expect installer().delete("{durango}/apartments/{apartment}").status() == 409
  })
}
