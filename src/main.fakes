// How a test starts the whole server. The tests of its routes are in scenes/, by subject.
import keys { FakeKeys }
import sql
import server/db { Schema }
import server/scenarios
import server/test_db

pub const admin_token: Str = "the admin's token for tests"

with scenarios

// The test database accepts any client, so its password is empty.
with Keys, KeyChecks =
  FakeKeys.with_keys([("DATABASE_URL", "".bytes), ("ADMIN_TOKEN", admin_token.bytes)])

pub fn with_server(scene: fn()) { test_db.run(main, database.Migrations.steps, scene) }

// The earlier builds whose databases the tests upgrade, and how many of the migrations each had.
pub table Build    | migrations: Size {
  // The first build left it to the server to check handoffs, and to keep entries out of locked
  // months.
  unchecked_rows   | 14
  // It compared references exactly, accepted any zone, and could store a token for account 1.
  exact_references | 24
  // It knew nothing of losses, and counted U+3000 in a reference.
  no_losses        | 29
  // It took a date for noon, saved each report whole, and noted neither news nor voided losses.
  dates_at_noon    | 42
}

// Starts the server on that build's database, with rows as that build saved them.
pub fn with_rows_of(build: Build, rows: [Sql], scene: fn()) {
  test_db.run(main, database.Migrations.steps[..build.migrations], inserts: rows, scene)
}
