// How the tests start the server, and the tests of that. A scene is a test that runs the real
// server beside a database, on a simulated network and clock. src/scenes/ has the rest, by subject.
import sql
import server/db { Schema }
import server/scenarios { anonymous, run_command }
import server/test_db
import ./scenes/requests { password_of }

with main

fn admin_settings() -> List<Text> { ["ADMIN_NAME=root", "ADMIN_PASSWORD={password_of("root")}"] }

pub fn with_server(scene: fn()) { with_settings([], scene) }

pub fn with_settings(more: [Text], scene: fn()) {
  test_db.run(main, database.Migrations.steps, settings: admin_settings() + more, scene)
}

// Starts the server on a database that has these rows, and has had only the migrations before
// `first_new`. The server runs the rest.
pub fn with_old_database(first_new: db.Step, rows: [Sql], scene: fn()) {
  steps = database.Migrations.steps
  old_count = steps.find_where(step => step.statement() == first_new.statement())
    else panic("that step isn't among the migrations")
  test_db.run(main, steps[..old_count], settings: admin_settings(), inserts: rows, scene)
}

test "the health check needs no token" {
  with_server(() => {
    health = anonymous().get("/healthz")
    expect health.status() == 200 and health.body == "ok"
  })
}

test "a bad ADMIN_ROLE stops the server before it changes the database" {
  test_db.run(main, [], autostart: false, settings: admin_settings(), () => {
    for role in ["0", "101", "two", "-1", "1.5"] {
      ended = run_command("ADMIN_ROLE={role}")
      expect ended.exit_code == 2 and ended.stderr.contains("ADMIN_ROLE")
    }

    expect test_db.rows("select tablename from pg_tables where tablename in ('batch', 'st_member')")
      == []
  })
}
