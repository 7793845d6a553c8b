// Scenes run the real server beside a database of their own, on a simulated network and clock.
import sql
import server/db { Schema }
import server/test_db

const admin: [Str] = ["ADMIN_NAME=root", "ADMIN_PASSWORD=a long secret for root"]

// The database starts empty.
pub fn with_server(scene: fn()) {
  test_db.run(main, database.Migrations.steps, settings: admin, scene)
}

// The database starts with today's tables and these rows. It's for more rows than a test can add
// quickly through the routes.
pub fn with_rows(rows: Sql, scene: fn()) { run_seeded(database.Migrations.steps, rows, scene) }

// The database starts with the first release's tables and these rows, and the server upgrades it.
pub fn with_first_release(rows: Sql, scene: fn()) { run_seeded(first_release_steps(), rows, scene) }

// The first migration after that release created bucket_charge.
fn first_release_steps() -> List<db.Step> {
  steps = database.Migrations.steps
  end = steps.find_where(step => step.statement().with_placeholders().contains("bucket_charge"))
  copy steps[..end else panic("no migration creates bucket_charge")]
}

// A test's own rows come after these: ann, who's on a plan with a cap of 500, and gateway 1.
const first_rows: Sql = """
  insert into plan values ('basic', 500);
  insert into subscriber values ('447700900001', 'basic');
  insert into gateway (name) values ('pgw-0')
  """

fn run_seeded(steps: [db.Step], rows: Sql, scene: fn()) {
  test_db.run(main, steps, settings: admin, inserts: [first_rows, rows], scene)
}

test "the first release had 15 migrations" { expect first_release_steps().size == 15 }
