// The tables.
import server/db
import server/db_rules
import server/http
import server/idempotency_sql

// What a change returns, and all that's kept for a repeat of it: the id of the row that it saved.
// The reply is worked out afterward, since its proofs and counterexamples can be large.
pub type Saved = http.Noted<db.NoNote, Int>

pub fn saved(id: Int) -> Saved { http.Noted { note: (), reply: id } }

pub type Migrations {}

// At startup the server runs any of these that it hasn't run before. To change a table, add a step
// at the end, and never edit one that has run.
pub Migrations is db.Schema {
  steps = [
    // Another app has another id, so neither starts on the other's database.
    db.app_id("1b7414eff73067f7"),
    idempotency_sql.create_table,
    db.step(
      "create_account",
      """
        create table account (
          id bigserial primary key,
          name text not null,
          role text not null,
          token_hash bytea unique);
        insert into account (name, role) values ('admin', 'admin')
        """,
    ),
    db.step(
      "create_question",
      """
        create table question (
          id bigserial primary key,
          tutor_id bigint not null references account,
          content jsonb not null);
        create index question_by_tutor on question (tutor_id, id)
        """,
    ),
    db.step(
      "add_question_status",
      """
        alter table question add column status text not null default 'draft'
          check (status in ('draft', 'published', 'withdrawn'));
        create index question_published on question (id) where status = 'published'
        """,
    ),
    db_rules.on_insert("question_starts_as_draft", "question", "new.status = 'draft'"),
    // So what's published is what was checked, and attempts go on meaning what they meant.
    db_rules.on_update(
      "only_drafts_change",
      "question",
      """
        (old.status = 'draft' and new.status = 'draft')
          or (new.status <> 'draft' and new.content = old.content)
        """,
    ),
    db_rules.on_delete("only_drafts_are_deleted", "question", "old.status = 'draft'"),
    db.step(
      "create_attempt",
      """
        create table attempt (
          id bigserial primary key,
          candidate_id bigint not null references account,
          question_id bigint not null references question,
          created_at timestamptz not null default now(),
          answers jsonb not null,
          score bigint not null,
          out_of bigint not null,
          check (score between 0 and out_of));
        create index attempt_by_candidate on attempt (candidate_id, id);
        create index attempt_by_question on attempt (question_id, candidate_id)
        """,
    ),
    db.step(
      "create_mistake",
      """
        alter table attempt add unique (candidate_id, question_id, id);
        create table mistake (
          id bigserial primary key,
          candidate_id bigint not null,
          question_id bigint not null,
          attempt_id bigint not null,
          conclusion bigint not null,
          kind text not null,
          is_inferred boolean not null,
          from_lines text[] not null,
          to_line text not null,
          foreign key (candidate_id, question_id, attempt_id)
            references attempt (candidate_id, question_id, id),
          constraint counted_once unique (candidate_id, attempt_id, conclusion));
        create index mistake_by_question on mistake (question_id)
        """,
    ),
    // The database marks a question for itself, so that no route or program can publish one
    // unchecked. This follows each individual whom the premises promise, as src/chains.stet does.
    db.step(
      "create_are_contradictory",
      """
        create function are_contradictory(premises jsonb) returns boolean immutable return exists (
          with recursive
            premise as (
              select * from jsonb_to_recordset(premises) as p (form text, subject text, predicate text)),
            individual (inside, outside) as (
              select array[subject, predicate], null from premise where form = 'some'
              union all
              select array[subject], predicate from premise where form = 'some_not'
              union all
              select inside || more, outside from individual, lateral (
                select array_agg(predicate) as more from premise
                where form = 'all' and subject = any (inside) and predicate <> all (inside)) as step
              where more is not null)
          select from individual where (outside = any (inside) or exists (
            select from premise where form = 'no' and inside @> array[subject, predicate])))
        """,
    ),
    // Contradictory statements rule out both a conclusion and its denial, which fits no key.
    db.step(
      "create_is_fit_to_publish",
      """
        create function is_fit_to_publish(content jsonb) returns boolean immutable set jit = off return (
          with
            named as (
              select jsonb_path_query(content, '$.**.subject') as name
              union select jsonb_path_query(content, '$.**.predicate')),
            assumed as (
              select jsonb_agg(jsonb_build_object('form', 'some', 'subject', name, 'predicate', name)) as members
              from named where (content -> 'groups_have_members')::boolean),
            given as (select (content -> 'statements') || coalesce(members, '[]') as premises from assumed)
          select bool_and(
            are_contradictory(premises || statement) = (key = 'impossible')
              and are_contradictory(premises || denial) = (key = 'certain'))
          from given,
            jsonb_to_recordset(content -> 'conclusions') as c (statement jsonb, key text),
            jsonb_set(statement, '\{form}', to_jsonb(case statement ->> 'form'
              when 'all' then 'some_not' when 'some_not' then 'all'
              when 'no' then 'some' when 'some' then 'no' end)) as denial)
        """,
    ),
    // Questions that were published before this step were checked by the server, and can't change.
    db.step(
      "only_fit_questions_are_published",
      """
        alter table question add constraint only_fit_questions_are_published
          check (status <> 'published' or is_fit_to_publish(content) is true) not valid
        """,
    ),
    // `is_fit_to_publish` skips what it doesn't understand, and the server couldn't read it.
    db.step(
      "create_is_well_formed",
      """
        create function is_text(value jsonb) returns boolean immutable
          return (jsonb_typeof(value) = 'string' and value <> '""') is true;
        create function is_statement(value jsonb) returns boolean immutable
          return (value ->> 'form' in ('all', 'no', 'some', 'some_not')
            and is_text(value -> 'subject') and is_text(value -> 'predicate')) is true;
        create function is_well_formed(content jsonb) returns boolean immutable
          return is_text(content -> 'title')
            and jsonb_typeof(content -> 'groups_have_members') = 'boolean'
            and (select bool_and(is_statement(value)) from jsonb_array_elements(content -> 'statements'))
            and (
              select bool_and(is_statement(value -> 'statement')
                and (value ->> 'key' in ('certain', 'impossible', 'undecided')) is true)
              from jsonb_array_elements(content -> 'conclusions'))
        """,
    ),
    db.step(
      "only_well_formed_questions_are_published",
      """
        alter table question add constraint only_well_formed_questions_are_published
          check (status <> 'published' or is_well_formed(content) is true) not valid
        """,
    ),
    // An older build would mark a possibility as its plain statement, so it mustn't start.
    db.step(
      "mark_possibilities",
      """
        create function premises_of(content jsonb) returns jsonb immutable return (
          with named as (
            select jsonb_path_query(content, '$.**.subject') as name
            union select jsonb_path_query(content, '$.**.predicate'))
          select (content -> 'statements')
            || coalesce(jsonb_agg(jsonb_build_object('form', 'some', 'subject', name, 'predicate', name)), '[]')
          from named where (content -> 'groups_have_members')::boolean);
        create function denial_of(statement jsonb) returns jsonb immutable
          return jsonb_set(statement, '\{form}', to_jsonb(case statement ->> 'form'
            when 'all' then 'some_not' when 'some_not' then 'all'
            when 'no' then 'some' when 'some' then 'no' end));
        create function verdict_for(premises jsonb, conclusion jsonb) returns text immutable return case
          when are_contradictory(premises || (conclusion -> 'statement')) then 'impossible'
          when conclusion -> 'is_possibility' = 'true' then 'certain'
          when are_contradictory(premises || denial_of(conclusion -> 'statement')) then 'certain'
          else 'undecided' end;
        create or replace function is_fit_to_publish(content jsonb) returns boolean immutable set jit = off return (
          select not are_contradictory(premises) and (
            select bool_and(verdict_for(premises, value) = value ->> 'key')
            from jsonb_array_elements(content -> 'conclusions'))
          from premises_of(content) as premises);
        create function is_flag(value jsonb) returns boolean immutable
          return value is null or jsonb_typeof(value) = 'boolean';
        create or replace function is_well_formed(content jsonb) returns boolean immutable
          return is_text(content -> 'title')
            and jsonb_typeof(content -> 'groups_have_members') = 'boolean'
            and (select bool_and(is_statement(value)) from jsonb_array_elements(content -> 'statements'))
            and (
              select bool_and(is_statement(value -> 'statement') and is_flag(value -> 'is_possibility')
                and (value ->> 'key' in ('certain', 'impossible', 'undecided')) is true)
              from jsonb_array_elements(content -> 'conclusions'))
        """,
    ).block_rollback(),
    // One jsonb value contains another whatever the order of their lists, so two options say the
    // same if each contains the other.
    db.step(
      "mark_options",
      """
        create function solution_of(premises jsonb, conclusions jsonb) returns jsonb immutable return (
          with marked as materialized (
            select number, verdict_for(premises, conclusion) as verdict,
              denial_of(conclusion -> 'statement') as denial,
              jsonb_build_array(conclusion #> '\{statement,subject}', conclusion #> '\{statement,predicate}') as names
            from jsonb_array_elements(conclusions) with ordinality as c (conclusion, number))
          select jsonb_build_object(
            'none_of_these', false,
            'follow', array(select number from marked where verdict = 'certain'),
            'either', array(
              select jsonb_build_array(one.number, other.number) from marked as one, marked as other
              where case when one.number < other.number
                  and one.verdict = 'undecided' and other.verdict = 'undecided'
                  and one.names @> other.names and one.names <@ other.names
                then are_contradictory(premises || one.denial || other.denial) end)));
        create function right_options(options jsonb, solution jsonb) returns bigint[] immutable return (
          select coalesce(
            array_agg(number) filter (where option @> solution and option <@ solution),
            array_agg(number) filter (where option -> 'none_of_these' = 'true'))
          from (
            select number, '\{"none_of_these": false, "follow": [], "either": []}' || given as option
            from jsonb_array_elements(options) with ordinality as o (given, number)) as offered);
        create or replace function is_fit_to_publish(content jsonb) returns boolean immutable set jit = off return (
          select not are_contradictory(premises)
            and not exists (
              select from jsonb_array_elements(content -> 'conclusions')
              where case when value ? 'key' then verdict_for(premises, value) <> value ->> 'key' end)
            and case when content ? 'options'
              then right_options(content -> 'options', solution_of(premises, content -> 'conclusions'))
                = array[(content ->> 'key_option')::bigint]
              else true end
          from premises_of(content) as premises);
        create function are_numbers(list jsonb, highest integer) returns boolean immutable return not exists (
          select from jsonb_array_elements(list)
          where value::text not in (select generate_series(1, highest)::text));
        create function is_option(option jsonb, conclusions integer) returns boolean immutable
          return jsonb_typeof(option) = 'object' and is_flag(option -> 'none_of_these')
            and (not option @> '\{"none_of_these": true}'
              or option <@ '\{"none_of_these": true, "follow": [], "either": []}')
            and are_numbers(option -> 'follow', conclusions)
            and not exists (
              select from jsonb_array_elements(option -> 'either')
              where not (jsonb_array_length(value) = 2 and value -> 0 <> value -> 1
                and are_numbers(value, conclusions)));
        create or replace function is_well_formed(content jsonb) returns boolean immutable
          return is_text(content -> 'title')
            and jsonb_typeof(content -> 'groups_have_members') = 'boolean'
            and (select bool_and(is_statement(value)) from jsonb_array_elements(content -> 'statements'))
            and (
              select bool_and(is_statement(value -> 'statement') and is_flag(value -> 'is_possibility')
                and (value ->> 'key' in ('certain', 'impossible', 'undecided')
                  or (content ? 'options' and not value ? 'key')) is true)
              from jsonb_array_elements(content -> 'conclusions'))
            and case when content ? 'options'
              then are_numbers(jsonb_build_array(content -> 'key_option'), jsonb_array_length(content -> 'options'))
                and (
                  select bool_and(is_option(value, jsonb_array_length(content -> 'conclusions')))
                  from jsonb_array_elements(content -> 'options'))
              else not content ? 'key_option' end
        """,
    ),
    // An attempt that chose an option has an empty list of answers.
    db.step("add_attempt_option", "alter table attempt add column chosen_option bigint"),
    db.step(
      "create_attempt_in_order",
      """
        create index concurrently if not exists attempt_in_order
          on attempt (question_id, candidate_id, id)
        """,
    ),
    // Another program may add members of its own, so these take just the ones that the server
    // reads.
    db.step(
      "ignore_unread_members",
      """
        create function option_of(given jsonb) returns jsonb immutable return jsonb_build_object(
          'none_of_these', coalesce(given -> 'none_of_these', 'false'),
          'follow', coalesce(given -> 'follow', '[]'),
          'either', coalesce(given -> 'either', '[]'));
        create or replace function right_options(options jsonb, solution jsonb) returns bigint[] immutable return (
          select coalesce(
            array_agg(number) filter (where option @> solution and option <@ solution),
            array_agg(number) filter (where option -> 'none_of_these' = 'true'))
          from jsonb_array_elements(options) with ordinality as o (given, number), option_of(given) as option);
        create or replace function is_option(option jsonb, conclusions integer) returns boolean immutable
          return jsonb_typeof(option) = 'object' and is_flag(option -> 'none_of_these')
            and (not option @> '\{"none_of_these": true}'
              or option_of(option) = option_of('\{"none_of_these": true}'))
            and are_numbers(option -> 'follow', conclusions)
            and not exists (
              select from jsonb_array_elements(option -> 'either')
              where not (jsonb_array_length(value) = 2 and value -> 0 <> value -> 1
                and are_numbers(value, conclusions)));
        create function names_in(content jsonb) returns table (name text) immutable begin atomic
          select distinct statement ->> part
          from jsonb_array_elements(
              (content -> 'statements') || jsonb_path_query_array(content, '$.conclusions[*].statement')
            ) as statement,
            unnest(array['subject', 'predicate']) as part;
        end;
        create or replace function premises_of(content jsonb) returns jsonb immutable return (
          select (content -> 'statements')
            || coalesce(jsonb_agg(jsonb_build_object('form', 'some', 'subject', name, 'predicate', name)), '[]')
          from names_in(content) where (content -> 'groups_have_members')::boolean)
        """,
    ),
    // The server drops direction marks as it saves a question, but another program may keep them.
    db.step(
      "marks_split_no_published_group",
      """
        create function is_split_by_marks(content jsonb) returns boolean immutable set jit = off return (
          select count(*) <> count(distinct translate(name, U&'\\200E\\200F', '')) from names_in(content));
        alter table question add constraint marks_split_no_published_group
          check (status <> 'published' or not is_split_by_marks(content)) not valid
        """,
    ),
  ]
}
