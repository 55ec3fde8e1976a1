// The tables.
import server/db
import server/idempotency_sql

pub type Migrations {}

// At startup the server runs any of these that it hasn't run before. To change a table, add a step
// at the end, and never edit one that has run.
pub Migrations is db.Schema {
  steps = [
    db.app_id("8a7fba3f9eab51e0"),
    idempotency_sql.create_table,
    db.step("create_family", "create table family (id uuid primary key, name text not null)"),
  ]
}
