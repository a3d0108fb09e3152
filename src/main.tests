// These tests run the real server beside an empty database, on a simulated network and clock.
import json
import keys { FakeKeys }
import tasks
import server/db { Schema }
import server/scenarios {
  Reply, TestClient, anonymous, as_user, becomes_true, day, kill, start, wait,
}
import server/test_db

with scenarios

const admin_token: Str = "the admin's token for tests"

// The test database accepts any client, so its password is empty.
with Keys, KeyChecks =
  FakeKeys.with_keys([("DATABASE_URL", "".bytes), ("ADMIN_TOKEN", admin_token.bytes)])

fn with_server(scene: fn()) { test_db.run(main, database.Migrations.steps, scene) }

fn with_token(name: Str, token: Str) -> TestClient {
  as_user(name).with_header("authorization", "Bearer {token}")
}

fn admin() -> TestClient { with_token("admin", admin_token) }

fn join(name: Str, role: Role) -> TestClient {
  body = json.object().text("name", name).text("role", role.name).finish()
  id = admin().post("/accounts", body).int_at("id")
  with_token(name, admin().post("/accounts/{id}/token", "").text_at("token"))
}

const poets: Str = """
  \{"title": "Poets", "groups_have_members": false,
   "statements": [\{"form": "all", "subject": "poets", "predicate": "teachers"}],
   "conclusions": [
     \{"statement": \{"form": "all", "subject": "teachers", "predicate": "poets"}, "key": "undecided"}]}
  """

test "only an admin hands out tokens, and a new token ends the last one" {
  with_server(() => {
    tara = join("tara", :tutor)
    expect tara.post("/accounts/2/token", "").status() == 403
    expect admin().post("/accounts/2/token", "").status() == 201
    expect tara.post("/questions", poets).status() == 401
  })
}

test "a tutor can enter a question, and a candidate can't" {
  with_server(() => {
    added = join("tara", :tutor).post("/questions", poets)
    expect added.status() == 201 and added.text_at("question.statements.0.form") == "all"
    expect join("chitra", :candidate).post("/questions", poets).status() == 403
    expect anonymous().post("/questions", poets).status() == 401
  })
}

test "a malformed question is refused" {
  with_server(() => {
    tara = join("tara", :tutor)
    for (good, bad) in [
      (`"groups_have_members": false,`, ""),
      (`"all"`, `"most"`),
      (`"poets"`, `""`),
      (`"poets"`, `"poets "`),
      (`"poets"`, `"po\nets"`),
      (`"undecided"`, `"maybe"`),
    ] {
      expect tara.post("/questions", poets.replace(good, bad)).status() == 400
    }
  })
}
