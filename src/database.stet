// The tables. `stet test` checks every statement in the program against them.
import server/db
import server/db_rules
import server/idempotency_sql

// Call this before joining a case's tables. Postgres takes a case that's newer than its statistics
// to be empty, and would read all of one table's rows in it for each row of the other. This has it
// read each table once, until the transaction ends.
pub fn expect_large_joins(edit tx: db.Tx) {
  _ = tx.one<Text>("select set_config('enable_nestloop', 'off', true)")
}

pub type Migrations {}

// At startup the server runs any of these that it hasn't run before. To change a table, add a step
// at the end, and never edit one that has run. For a rule that spans rows, such as a total, add a
// step from server/db_rules (`stet doc SQL-RULES.checked`).
pub Migrations is db.Schema {
  steps = [
    // Another app has another id, so neither starts on the other's database. Only change it if you
    // copy this project to begin a new app.
    db.app_id("3397f100911aa9ce"),
    idempotency_sql.create_table,
    db.step(
      "create_account",
      """
        create table account (
          id bigserial primary key,
          name text not null,
          role text not null,
          token_hash bytea unique);
        insert into account (name, role) values ('admin', 'staff')
        """,
    ),
    db.step(
      "create_case",
      """
        create table case_file (id bigserial primary key, title text not null);
        create table case_member (
          case_id bigint not null references case_file,
          account_id bigint not null references account,
          role text not null check (role in ('lawyer', 'paralegal')),
          primary key (case_id, account_id));
        create index case_member_by_account on case_member (account_id, case_id)
        """,
    ),
    db_rules.always(
      "case_has_lawyer",
      "case_file",
      "exists (select 1 from case_member where case_id = case_file.id and role = 'lawyer')",
      message: "A case has to keep at least one lawyer.",
    ),
    // The unique keys on name_key, here and in the next step, only catch equal keys. The rest of
    // that rule is under "Which names are the same".
    db.step(
      "create_claim",
      """
        create table claim (
          id bigserial primary key,
          case_id bigint not null references case_file,
          title text not null,
          name_key text not null,
          unique (case_id, id),
          unique (case_id, name_key));
        create table point (
          id bigserial primary key,
          case_id bigint not null,
          claim_id bigint not null,
          text text not null,
          name_key text not null,
          sources_wanted integer not null check (sources_wanted >= 1),
          foreign key (case_id, claim_id) references claim (case_id, id) on delete cascade,
          unique (case_id, id),
          unique (case_id, claim_id, name_key))
        """,
    ),
    // `is_excluded` is only the document's own exclusion (src/exclusions.stet).
    db.step(
      "create_witness_and_document",
      """
        create table witness (
          id bigserial primary key,
          case_id bigint not null references case_file,
          name text not null,
          name_key text not null,
          unique (case_id, id),
          unique (case_id, name_key));
        create table document (
          id bigserial primary key,
          case_id bigint not null references case_file,
          title text not null,
          name_key text not null,
          is_excluded boolean not null default false,
          unique (case_id, id),
          unique (case_id, name_key))
        """,
    ),
    db.step(
      "create_passage",
      """
        create table passage (
          id bigserial primary key,
          case_id bigint not null,
          document_id bigint not null,
          witness_id bigint not null,
          first_page integer not null,
          last_page integer not null,
          text text not null,
          check (1 <= first_page and first_page <= last_page),
          foreign key (case_id, document_id) references document (case_id, id),
          foreign key (case_id, witness_id) references witness (case_id, id),
          unique (case_id, id));
        create index passage_by_document on passage (case_id, document_id, id);
        create index passage_by_witness on passage (case_id, witness_id)
        """,
    ),
    db.step(
      "create_link",
      """
        create table link (
          case_id bigint not null,
          point_id bigint not null,
          passage_id bigint not null,
          stance text not null check (stance in ('supports', 'contradicts')),
          primary key (case_id, point_id, passage_id),
          foreign key (case_id, point_id) references point (case_id, id) on delete cascade,
          foreign key (case_id, passage_id) references passage (case_id, id) on delete cascade);
        create index link_by_passage on link (case_id, passage_id)
        """,
    ),

    // ## Which names are the same
    // src/names.stet describes the whole rule. It was built in two rounds, and the second replaced
    // part of the first. What's in force is `bare_name`, `compared_name`, the function in
    // "refuse_same_compared_name", the four triggers that call it, and the four indexes by compared
    // name. Each other step is marked as superseded.

    // A name_key is in lower case, with one space for each run of spacing, full stops and commas.
    // This takes off its closing punctuation, straightens its apostrophes, and drops each space
    // that isn't between two digits. Those are Unicode 17's digits, listed because what \d matches
    // depends on the locale.
    db.step(
      "create_bare_name",
      """
        create function bare_name(name_key text) returns text language plpgsql immutable as $$
        declare
          digit constant text :=
            '[0-9\\u0660-\\u0669\\u06F0-\\u06F9\\u07C0-\\u07C9\\u0966-\\u096F\\u09E6-\\u09EF'
            '\\u0A66-\\u0A6F\\u0AE6-\\u0AEF\\u0B66-\\u0B6F\\u0BE6-\\u0BEF\\u0C66-\\u0C6F'
            '\\u0CE6-\\u0CEF\\u0D66-\\u0D6F\\u0DE6-\\u0DEF\\u0E50-\\u0E59\\u0ED0-\\u0ED9'
            '\\u0F20-\\u0F29\\u1040-\\u1049\\u1090-\\u1099\\u17E0-\\u17E9\\u1810-\\u1819'
            '\\u1946-\\u194F\\u19D0-\\u19D9\\u1A80-\\u1A89\\u1A90-\\u1A99\\u1B50-\\u1B59'
            '\\u1BB0-\\u1BB9\\u1C40-\\u1C49\\u1C50-\\u1C59\\uA620-\\uA629\\uA8D0-\\uA8D9'
            '\\uA900-\\uA909\\uA9D0-\\uA9D9\\uA9F0-\\uA9F9\\uAA50-\\uAA59\\uABF0-\\uABF9'
            '\\uFF10-\\uFF19\\U000104A0-\\U000104A9\\U00010D30-\\U00010D39\\U00010D40-\\U00010D49'
            '\\U00011066-\\U0001106F\\U000110F0-\\U000110F9\\U00011136-\\U0001113F'
            '\\U000111D0-\\U000111D9\\U000112F0-\\U000112F9\\U00011450-\\U00011459'
            '\\U000114D0-\\U000114D9\\U00011650-\\U00011659\\U000116C0-\\U000116C9'
            '\\U000116D0-\\U000116E3\\U00011730-\\U00011739\\U000118E0-\\U000118E9'
            '\\U00011950-\\U00011959\\U00011BF0-\\U00011BF9\\U00011C50-\\U00011C59'
            '\\U00011D50-\\U00011D59\\U00011DA0-\\U00011DA9\\U00011DE0-\\U00011DE9'
            '\\U00011F50-\\U00011F59\\U00016130-\\U00016139\\U00016A60-\\U00016A69'
            '\\U00016AC0-\\U00016AC9\\U00016B50-\\U00016B59\\U00016D70-\\U00016D79'
            '\\U0001CCF0-\\U0001CCF9\\U0001D7CE-\\U0001D7FF\\U0001E140-\\U0001E149'
            '\\U0001E2F0-\\U0001E2F9\\U0001E4F0-\\U0001E4F9\\U0001E5F1-\\U0001E5FA'
            '\\U0001E950-\\U0001E959\\U0001FBF0-\\U0001FBF9]';
          bare text := name_key;
        begin
          bare := rtrim(bare, ' !?;:');
          bare := regexp_replace(bare, '’|‘|ʼ', '''', 'g');
          bare := regexp_replace(bare, '(?<!' || digit || ') | (?!' || digit || ')', '', 'g');
          -- A dropped space can join an accent to its letter. Only a UTF8 database can normalize.
          if getdatabaseencoding() = 'UTF8' then bare := normalize(bare, nfc); end if;
          return bare;
        end $$
        """,
    ),
    // Superseded by "refuse_same_compared_name".
    db.step(
      "create_refuse_same_name",
      """
        create function refuse_same_name() returns trigger language plpgsql as $$
        declare
          list_column constant text := tg_argv[0];
          name_column constant text := tg_argv[1];
          is_taken boolean;
        begin
          if tg_op = 'UPDATE' and to_jsonb(new) -> name_column = to_jsonb(old) -> name_column then
            return new;
          end if;

          execute format(
            'select exists (select 1 from %1$I where %2$I = ($1).%2$I and id <> ($1).id
               and bare_name(name_key) = $2)',
            tg_table_name, list_column)
          into is_taken using new, bare_name(new.name_key);
          if is_taken then raise unique_violation; end if;
          return new;
        end $$
        """,
    ),
    // Superseded by "index_witness_by_compared_name".
    db.step(
      "index_witness_by_bare_name",
      "create index concurrently if not exists witness_by_bare_name on witness (case_id, bare_name(name_key))",
    ),
    // A trigger's arguments are the column that says which list a name is in, and the name's own.
    db.step(
      "refuse_same_witness_name",
      """
        create trigger refuse_same_name before insert or update of name on witness
        for each row execute function refuse_same_name('case_id', 'name')
        """,
    ),
    // Superseded by "index_document_by_compared_name".
    db.step(
      "index_document_by_bare_name",
      "create index concurrently if not exists document_by_bare_name on document (case_id, bare_name(name_key))",
    ),
    db.step(
      "refuse_same_document_name",
      """
        create trigger refuse_same_name before insert or update of title on document
        for each row execute function refuse_same_name('case_id', 'title')
        """,
    ),
    // Superseded by "index_claim_by_compared_name".
    db.step(
      "index_claim_by_bare_name",
      "create index concurrently if not exists claim_by_bare_name on claim (case_id, bare_name(name_key))",
    ),
    db.step(
      "refuse_same_claim_name",
      """
        create trigger refuse_same_name before insert or update of title on claim
        for each row execute function refuse_same_name('case_id', 'title')
        """,
    ),
    // Superseded by "index_point_by_compared_name".
    db.step(
      "index_point_by_bare_name",
      "create index concurrently if not exists point_by_bare_name on point (claim_id, bare_name(name_key))",
    ),
    db.step(
      "refuse_same_point_name",
      """
        create trigger refuse_same_name before insert or update of text on point
        for each row execute function refuse_same_name('claim_id', 'text')
        """,
    ),
    // Two names are the same if their compared names are equal. In Turkish the capital of i is İ,
    // and I is the capital of ı, so all four have to be one letter. A name_key has İ as i and a
    // combining dot. The outer bare_name joins an accent to its new letter.
    db.step(
      "create_compared_name",
      """
        create function compared_name(name_key text) returns text language sql immutable
        return bare_name(replace(replace(bare_name(name_key), 'ı', 'i'), 'i\u{307}', 'i'))
        """,
    ),
    db.step(
      "index_witness_by_compared_name",
      "create index concurrently if not exists witness_by_compared_name on witness (case_id, compared_name(name_key))",
    ),
    db.step(
      "index_document_by_compared_name",
      "create index concurrently if not exists document_by_compared_name on document (case_id, compared_name(name_key))",
    ),
    db.step(
      "index_claim_by_compared_name",
      "create index concurrently if not exists claim_by_compared_name on claim (case_id, compared_name(name_key))",
    ),
    db.step(
      "index_point_by_compared_name",
      "create index concurrently if not exists point_by_compared_name on point (claim_id, compared_name(name_key))",
    ),
    // This is the function that the four triggers now call. It works like a unique key on compared
    // names, and is refused in the same way, with 409. But it only judges a name that's new or
    // changed, since a case from before this rule may hold the same one twice, and a unique index
    // couldn't be built on that. It relies on a case's writes taking turns (src/main.stet).
    db.step(
      "refuse_same_compared_name",
      """
        create or replace function refuse_same_name() returns trigger language plpgsql as $$
        declare
          list_column constant text := tg_argv[0];
          name_column constant text := tg_argv[1];
          is_taken boolean;
        begin
          if tg_op = 'UPDATE' and to_jsonb(new) -> name_column = to_jsonb(old) -> name_column then
            return new;
          end if;

          execute format(
            'select exists (select 1 from %1$I where %2$I = ($1).%2$I and id <> ($1).id
               and compared_name(name_key) = $2)',
            tg_table_name, list_column)
          into is_taken using new, compared_name(new.name_key);
          if is_taken then raise unique_violation; end if;
          return new;
        end $$
        """,
    ),
    // These drop the four superseded indexes.
    db.step("drop_witness_by_bare_name", "drop index concurrently if exists witness_by_bare_name"),
    db.step(
      "drop_document_by_bare_name",
      "drop index concurrently if exists document_by_bare_name",
    ),
    db.step("drop_claim_by_bare_name", "drop index concurrently if exists claim_by_bare_name"),
    db.step("drop_point_by_bare_name", "drop index concurrently if exists point_by_bare_name"),

    // ## Motions
    // Their titles are compared as other names are, but by a unique index and not the trigger. This
    // table came after that rule, so it has never held a title twice.
    //
    // An older build would count the evidence that a granted motion excludes, so it must not start.
    db.step(
      "create_motion",
      """
        create table motion (
          id bigserial primary key,
          case_id bigint not null references case_file,
          title text not null,
          name_key text not null,
          status text not null check (status in ('pending', 'granted', 'denied')),
          unique (case_id, id));
        create unique index motion_by_compared_name on motion (case_id, compared_name(name_key));
        create table target (
          case_id bigint not null,
          motion_id bigint not null,
          position integer not null,
          document_id bigint,
          first_page integer,
          last_page integer,
          witness_id bigint,
          check ((document_id is null) <> (witness_id is null)),
          check (first_page is null or (document_id is not null and 1 <= first_page)),
          check (last_page is null or (first_page is not null and first_page <= last_page)),
          primary key (case_id, motion_id, position),
          foreign key (case_id, motion_id) references motion (case_id, id) on delete cascade,
          foreign key (case_id, document_id) references document (case_id, id),
          foreign key (case_id, witness_id) references witness (case_id, id));
        create index target_by_document on target (case_id, document_id);
        create index target_by_witness on target (case_id, witness_id)
        """,
    ).block_rollback(),
  ]
}
