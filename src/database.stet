// The tables, and the rules that the database itself keeps, whichever route or program writes.
import server/db
import server/idempotency_sql

pub type Migrations {}

// At startup the server runs any of these that it hasn't run before. To change a table, add a step
// at the end, and never edit one that has run.
pub Migrations is db.Schema {
  steps = [
    // Another app has another id, so neither starts on the other's database.
    db.app_id("c425fd603feef1c2"),
    idempotency_sql.create_table,
    db.step(
      "create_account",
      """
        create table account (
          id bigserial primary key,
          name text not null,
          role text not null check (role in ('professional', 'reviewer', 'administrator')),
          token_hash bytea unique);
        insert into account (name, role) values ('Administrator', 'administrator')
        """,
    ),
    db.step(
      "create_program",
      """
        create table program (
          id bigserial primary key,
          name text not null unique,
          cycle_months integer not null check (cycle_months > 0),
          required_hours numeric(7, 2) not null check (required_hours >= 0),
          carryover_limit numeric(7, 2) not null check (carryover_limit >= 0),
          category_caps jsonb not null)
        """,
    ),
  ]
}
