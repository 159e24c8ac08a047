// Runs the real server beside a database, on a simulated network and clock. The tests that do so
// are called scenes, and src/scenes has a file of them for each subject.
import keys { FakeKeys }
import sql
import server/db { Schema }
import server/test_db

pub const owner_token: Str = "the owner's token for tests"

// The test database accepts any client, so its password is empty.
pub fn fake_keys() -> FakeKeys {
  FakeKeys.with_keys([("DATABASE_URL", "".bytes), ("OWNER_TOKEN", owner_token.bytes)])
}

// Starts the server on a database that has had these migrations, and then these statements.
pub fn with_database(migrations: [db.Step], inserts: [Sql], scene: fn()) {
  test_db.run(main, migrations, inserts: inserts, scene)
}

pub fn with_server(scene: fn()) { with_database(database.Migrations.steps, [], scene) }
