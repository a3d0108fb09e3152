// Starts the real server beside an empty database, on a simulated network and clock, for the tests
// in src/scenes/.
import keys { FakeKeys }
import sql
import server/db { Schema }
import server/scenarios
import server/test_db

with scenarios

pub const admin_token: Str = "the admin's token for tests"

// The test database accepts any client, so its password is empty.
with Keys, KeyChecks =
  FakeKeys.with_keys([("DATABASE_URL", "".bytes), ("ADMIN_TOKEN", admin_token.bytes)])

// `setup` runs on the new database before the server starts.
pub fn with_server_after(setup: [Sql], scene: fn()) {
  test_db.run(main, database.Migrations.steps, inserts: setup, scene)
}

pub fn with_server(scene: fn()) { with_server_after([], scene) }
