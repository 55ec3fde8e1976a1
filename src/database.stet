// The tables.
import server/db
import server/db_rules
import server/idempotency_sql

pub type Migrations {}

// At startup the server runs any of these that it hasn't run before. To change a table, add a step
// at the end, and never edit one that has run.
pub Migrations is db.Schema {
  steps = [
    db.app_id("8a7fba3f9eab51e0"),
    idempotency_sql.create_table,
    db.step("create_family", "create table family (id uuid primary key, name text not null)"),
    db.step(
      "create_member",
      """
        create table member (
          id bigserial primary key,
          family_id uuid not null references family,
          name text not null,
          role text not null check (role in ('parent', 'member')),
          token_hash bytea not null unique,
          unique (family_id, id))
        """,
    ),
    db_rules.always(
      "family_has_parent",
      "family",
      "exists (select 1 from member where member.family_id = family.id and member.role = 'parent')",
      message: "A family needs a parent.",
    ),
  ]
}
