// Scenes run the real server beside an empty database, on a simulated network and clock.
import sql
import server/db { Schema }
import server/test_db

const admin: [Str] = ["ADMIN_NAME=root", "ADMIN_PASSWORD=a long secret for root"]

pub fn with_server(scene: fn()) {
  test_db.run(main, database.Migrations.steps, settings: admin, scene)
}

// The database starts with the first release's tables and these rows, and the server migrates it.
pub fn with_first_release(rows: Sql, scene: fn()) {
  test_db.run(main, database.Migrations.steps[..15], settings: admin, inserts: [rows], scene)
}
