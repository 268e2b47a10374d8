// The tables.
import server/db
import server/idempotency_sql

pub type Migrations {}

// At startup the server runs any of these that it hasn't run before. To change a table, add a step
// at the end, and never edit one that has run.
pub Migrations is db.Schema {
  steps = [
    // Another app has another id, so neither starts on the other's database.
    db.app_id("173dbdbb96920029"),
    idempotency_sql.create_table,
    db.step(
      "create_account",
      """
        create table account (
          id bigserial primary key,
          name text not null,
          role text not null,
          token_hash bytea unique);
        insert into account (name, role) values ('admin', 'admin')
        """,
    ),
    db.step(
      "create_house_type",
      """
        create table house_type (
          code text primary key,
          name text not null,
          revision bigint not null);
        create table revision (
          house_type text not null references house_type,
          number bigint not null,
          design jsonb not null,
          made_by bigint not null references account,
          made_at timestamptz not null default now(),
          primary key (house_type, number))
        """,
    ),
  ]
}
