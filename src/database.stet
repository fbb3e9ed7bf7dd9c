// The tables, and the rules that the database keeps about their rows.
import server/db
import server/idempotency_sql

pub type Migrations {}

// At startup the server runs any of these that it hasn't run before. To change a table, add a step
// at the end, and never edit one that has run. For a rule that spans rows, such as a total, add a
// step from server/db_rules.
pub Migrations is db.Schema {
  steps = [
    // Another app has another id, so neither starts on the other's database. Only change it if you
    // copy this project to begin a new app.
    db.app_id("9b774941e5ab411b"),
    idempotency_sql.create_table,
    db.step(
      "create_account",
      """
        create table account (
          id bigserial primary key,
          name text not null,
          token_hash bytea unique,
          allowance_bytes bigint not null,
          used_bytes bigint not null default 0,
          constraint within_allowance check (used_bytes between 0 and allowance_bytes))
        """,
    ),
  ]
}
