// Keeps tables_today.sql true, by comparing a database that it makes with one that's been migrated.
import fake_net
import sql
import server/db { Schema }
import server/test_db
import ./database { Migrations }

with fake_net.Network = test_db.network(), Net = fake_net.FakeNet {}

const tables_today: Sql = embed "tables_today.sql"

// Runs a query on a new database that these steps have made, and sorts its rows.
fn ask(steps: [db.Step], query: sql.Statement<Text>) -> List<Text> {
  with test_db.TestDb = test_db.new(steps) {
    test_db.connect(connection => with db.Pool = db.new_pool(), db.Db = connection {
      db.all<Text>(query).sorted()
    })
  }
}

// A line for each column, constraint and index, apart from those of the libraries' tables.
fn definitions_after(steps: [db.Step]) -> List<Text> {
  ask(steps, """
    select relname || ': ' || definition from pg_class, lateral (
      select concat_ws(' ', attname, format_type(atttypid, atttypmod),
        case when attnotnull then 'not null' end, pg_get_expr(adbin, adrelid))
      from pg_attribute left join pg_attrdef on (adrelid, adnum) = (attrelid, attnum)
      where attrelid = pg_class.oid and attnum > 0 and not attisdropped
      union all select pg_get_constraintdef(oid) from pg_constraint
      where conrelid = pg_class.oid and contype <> 't'
      union all select pg_get_indexdef(indexrelid) from pg_index where indrelid = pg_class.oid
    ) as parts (definition)
    where relnamespace = 'public'::regnamespace and relkind = 'r'
      and relname !~ '^st_' and relname <> 'acted_once'
    """)
}

test "it has the columns, constraints and indexes that the migrations leave" {
  migrated = definitions_after(Migrations.steps)
  expect migrated.has("plan: slice_cap bigint not null")
  expect definitions_after([db.step("tables_today", tables_today)]) == migrated
}

test "it names the rules that the migrations leave" {
  rules = ask(Migrations.steps, """
    select replace(proname, 'st_rule_', '') from pg_proc where proname ~ '^st_rule_'
    """)

  text = tables_today.with_placeholders()
  described = text.lines().filter_map(line => line.strip_prefix("-- Rule "))
  expect not rules.is_empty() and described.map(rule => copy rule.cut(':').0).sorted() == rules
}
