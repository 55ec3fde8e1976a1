// A scene runs the real server beside its database, on a simulated network and clock. This file
// starts them, and scenes/ has them by subject.
import sql { Sql }
import server/db { Schema }
import server/scenarios { anonymous, becomes_true, set_peer }
import server/test_db

with main

pub fn with_server(scene: fn()) { test_db.run(main, database.Migrations.steps, scene) }

// The database starts with this many of the migrations and these rows, as an older build left it.
pub fn with_old_database(steps: Size, inserts: [Sql], scene: fn()) {
  test_db.run(main, database.Migrations.steps[..steps], inserts: inserts, scene)
}

// ## Health

fn health() -> Int { anonymous().get("/healthz").status() }

test "the health check fails while the database is down, and passes once it's back" {
  with_server(() => {
    expect health() == 200
    set_peer("sql", :down)
    expect becomes_true(10s, () => health() == 503)
    set_peer("sql", :ok)
    expect becomes_true(10s, () => health() == 200)
  })
}
