// The tables. `stet test` checks every statement in the program against them.
import server/db
import server/db_rules
import server/idempotency_sql

pub type Migrations {}

// At startup the server runs any of these that it hasn't run before. To change a table, add a step
// at the end, and never edit one that has run. For a rule that spans rows, such as a total, add a
// step from server/db_rules (`stet doc SQL-RULES.checked`).
pub Migrations is db.Schema {
  steps = [
    // Another app has another id, so neither starts on the other's database. Only change it if you
    // copy this project to begin a new app.
    db.app_id("3397f100911aa9ce"),
    idempotency_sql.create_table,
    db.step(
      "create_account",
      """
        create table account (
          id bigserial primary key,
          name text not null,
          role text not null,
          token_hash bytea unique);
        insert into account (name, role) values ('admin', 'staff')
        """,
    ),
    db.step(
      "create_case",
      """
        create table case_file (id bigserial primary key, title text not null);
        create table case_member (
          case_id bigint not null references case_file,
          account_id bigint not null references account,
          role text not null check (role in ('lawyer', 'paralegal')),
          primary key (case_id, account_id));
        create index case_member_by_account on case_member (account_id, case_id)
        """,
    ),
    db_rules.always(
      "case_has_lawyer",
      "case_file",
      "exists (select 1 from case_member where case_id = case_file.id and role = 'lawyer')",
      message: "A case has to keep at least one lawyer.",
    ),
    db.step(
      "create_claim",
      """
        create table claim (
          id bigserial primary key,
          case_id bigint not null references case_file,
          title text not null,
          name_key text not null,
          unique (case_id, id),
          unique (case_id, name_key));
        create table point (
          id bigserial primary key,
          case_id bigint not null,
          claim_id bigint not null,
          text text not null,
          name_key text not null,
          sources_wanted integer not null check (sources_wanted >= 1),
          foreign key (case_id, claim_id) references claim (case_id, id) on delete cascade,
          unique (case_id, id),
          unique (case_id, claim_id, name_key))
        """,
    ),
    db.step(
      "create_witness_and_document",
      """
        create table witness (
          id bigserial primary key,
          case_id bigint not null references case_file,
          name text not null,
          name_key text not null,
          unique (case_id, id),
          unique (case_id, name_key));
        create table document (
          id bigserial primary key,
          case_id bigint not null references case_file,
          title text not null,
          name_key text not null,
          is_excluded boolean not null default false,
          unique (case_id, id),
          unique (case_id, name_key))
        """,
    ),
    db.step(
      "create_passage",
      """
        create table passage (
          id bigserial primary key,
          case_id bigint not null,
          document_id bigint not null,
          witness_id bigint not null,
          first_page integer not null,
          last_page integer not null,
          text text not null,
          check (1 <= first_page and first_page <= last_page),
          foreign key (case_id, document_id) references document (case_id, id),
          foreign key (case_id, witness_id) references witness (case_id, id),
          unique (case_id, id));
        create index passage_by_document on passage (case_id, document_id, id);
        create index passage_by_witness on passage (case_id, witness_id)
        """,
    ),
    db.step(
      "create_link",
      """
        create table link (
          case_id bigint not null,
          point_id bigint not null,
          passage_id bigint not null,
          stance text not null check (stance in ('supports', 'contradicts')),
          primary key (case_id, point_id, passage_id),
          foreign key (case_id, point_id) references point (case_id, id) on delete cascade,
          foreign key (case_id, passage_id) references passage (case_id, id) on delete cascade);
        create index link_by_passage on link (case_id, passage_id)
        """,
    ),
  ]
}
