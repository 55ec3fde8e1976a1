// The tables, and whether they can be reached.
import tasks
import server/db
import server/db_rules
import server/idempotency_sql

pub type Migrations {}

// At startup the server runs any of these that it hasn't run before. To change a table, add a step
// at the end, and never edit one that has run.
pub Migrations is db.Schema {
  steps = [
    db.app_id("8a7fba3f9eab51e0"),
    idempotency_sql.create_table,
    db.step("create_family", "create table family (id uuid primary key, name text not null)"),

    // No two records of any kind share an id, so one that's sent in the wrong place finds nothing.
    db.step("create_record_id", "create sequence record_id"),
    db.step(
      "create_member",
      """
        create table member (
          id bigint primary key default nextval('record_id'),
          family_id uuid not null references family,
          name text not null,
          role text not null check (role in ('parent', 'member')),
          token_hash bytea not null unique,
          unique (family_id, id))
        """,
    ),
    db_rules.always(
      "family_has_parent",
      "family",
      "exists (select 1 from member where member.family_id = family.id and member.role = 'parent')",
      message: "A family needs a parent.",
    ),
    db.step(
      "create_contract",
      """
        create table item (
          id bigint primary key default nextval('record_id'),
          family_id uuid not null references family,
          name text not null,
          replacement_cents bigint check (replacement_cents >= 0),
          replacement_keeps_perks boolean not null,
          unique (family_id, id));
        create table contract (
          family_id uuid not null,
          id bigint not null,
          monthly_cents bigint not null check (monthly_cents >= 0),
          notice_months bigint not null check (notice_months >= 0),
          exit_fee_cents bigint not null check (exit_fee_cents >= 0),
          exit_fee_last_month text,
          primary key (family_id, id),
          foreign key (family_id, id) references item (family_id, id))
        """,
    ),
    db.step(
      "create_perk",
      """
        create table perk (
          family_id uuid not null,
          id bigint not null,
          last_month text,
          primary key (family_id, id),
          foreign key (family_id, id) references item (family_id, id));
        create table perk_source (
          family_id uuid not null,
          perk_id bigint not null,
          source_id bigint not null,
          primary key (family_id, perk_id, source_id),
          foreign key (family_id, perk_id) references perk (family_id, id) on delete cascade,
          foreign key (family_id, source_id) references item (family_id, id));
        create index perk_source_by_source on perk_source (family_id, source_id)
        """,
    ),
    db.step(
      "create_discount",
      """
        create table discount (
          id bigint primary key default nextval('record_id'),
          family_id uuid not null,
          name text not null,
          contract_id bigint not null,
          cents_off bigint check (cents_off >= 0),
          percent_off numeric(5, 2) check (percent_off between 0 and 100),
          last_month text,
          check ((cents_off is null) <> (percent_off is null)),
          unique (family_id, id),
          foreign key (family_id, contract_id) references contract (family_id, id) on delete cascade);
        create table discount_source (
          family_id uuid not null,
          discount_id bigint not null,
          source_id bigint not null,
          primary key (family_id, discount_id, source_id),
          foreign key (family_id, discount_id) references discount (family_id, id) on delete cascade,
          foreign key (family_id, source_id) references item (family_id, id));
        create index discount_source_by_source on discount_source (family_id, source_id)
        """,
    ),
    db.step(
      "create_mark",
      """
        create table mark (
          family_id uuid not null,
          item_id bigint not null,
          member_id bigint not null,
          need text not null check (need in ('used', 'essential')),
          primary key (family_id, item_id, member_id),
          foreign key (family_id, item_id) references item (family_id, id) on delete cascade,
          foreign key (family_id, member_id) references member (family_id, id) on delete cascade)
        """,
    ),

    // tokens.stet explains these two columns.
    db.step(
      "add_private_token",
      "alter table member alter column token_hash drop not null, add column private_token_hash bytea",
    ),

    // A parent who can't get in doesn't count, so this is refused in the same words as above.
    db_rules.always(
      "family_has_parent_with_token",
      "family",
      """
        exists (
          select 1 from member
          where member.family_id = family.id and member.role = 'parent' and member.token_hash is not null)
        """,
      message: "A family needs a parent.",
    ),
  ]
}

// After an outage the pool's connections may be dead, or all be held by requests that are still
// waiting. So if the pool gives no answer, a new connection decides.
pub fn is_reachable(opened: db.Database) -> Bool {
  if answers_within(1s) { return true }
  with db.Pool = db.new_pool(), db.Db = opened { answers_within(2s) }
}

// A read outside a snapshot could share a round trip with another request's, and wait for that.
fn answers_within(time: Duration) -> Bool {
  tasks.limit_waits(time, () => db.snapshot(tx => tx.one<Int>("select 1")) is not none) catch _ {
    false
  }
}
