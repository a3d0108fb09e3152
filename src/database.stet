// The migrations, which make the tables and the database's own check on publishing. To read that
// check as it stands today, see src/publish_check.stet.
import server/db
import server/db_rules
import server/http
import server/idempotency_sql
import ./publish_check
import ./replaced_sql

// What a change returns, and all that's kept for a repeat of it: the id of the row that it saved.
// The reply is worked out afterward, since its proofs and counterexamples can be large.
pub type Saved = http.Noted<db.NoNote, Int>

pub fn saved(id: Int) -> Saved { http.Noted { note: (), reply: id } }

pub type Migrations {}

// At startup the server runs any of these that it hasn't run before. To change a table, add a step
// at the end, and never edit one that has run.
pub Migrations is db.Schema {
  steps = [
    // Another app has another id, so neither starts on the other's database.
    db.app_id("1b7414eff73067f7"),
    idempotency_sql.create_table,
    db.step(
      "create_account",
      """
        create table account (
          id bigserial primary key,
          name text not null,
          role text not null,
          token_hash bytea unique);
        insert into account (name, role) values ('admin', 'admin')
        """,
    ),
    db.step(
      "create_question",
      """
        create table question (
          id bigserial primary key,
          tutor_id bigint not null references account,
          content jsonb not null);
        create index question_by_tutor on question (tutor_id, id)
        """,
    ),
    db.step(
      "add_question_status",
      """
        alter table question add column status text not null default 'draft'
          check (status in ('draft', 'published', 'withdrawn'));
        create index question_published on question (id) where status = 'published'
        """,
    ),
    db_rules.on_insert("question_starts_as_draft", "question", "new.status = 'draft'"),
    // So what's published is what was checked, and attempts go on meaning what they meant.
    db_rules.on_update(
      "only_drafts_change",
      "question",
      """
        (old.status = 'draft' and new.status = 'draft')
          or (new.status <> 'draft' and new.content = old.content)
        """,
    ),
    db_rules.on_delete("only_drafts_are_deleted", "question", "old.status = 'draft'"),
    db.step(
      "create_attempt",
      """
        create table attempt (
          id bigserial primary key,
          candidate_id bigint not null references account,
          question_id bigint not null references question,
          created_at timestamptz not null default now(),
          answers jsonb not null,
          score bigint not null,
          out_of bigint not null,
          check (score between 0 and out_of));
        create index attempt_by_candidate on attempt (candidate_id, id);
        create index attempt_by_question on attempt (question_id, candidate_id)
        """,
    ),
    db.step(
      "create_mistake",
      """
        alter table attempt add unique (candidate_id, question_id, id);
        create table mistake (
          id bigserial primary key,
          candidate_id bigint not null,
          question_id bigint not null,
          attempt_id bigint not null,
          conclusion bigint not null,
          kind text not null,
          is_inferred boolean not null,
          from_lines text[] not null,
          to_line text not null,
          foreign key (candidate_id, question_id, attempt_id)
            references attempt (candidate_id, question_id, id),
          constraint counted_once unique (candidate_id, attempt_id, conclusion));
        create index mistake_by_question on mistake (question_id)
        """,
    ),
    db.step("create_are_contradictory", publish_check.are_contradictory),
    db.step("create_is_fit_to_publish", replaced_sql.is_fit_to_publish_v1),
    db.step("only_fit_questions_are_published", publish_check.only_fit_questions_are_published),
    db.step(
      "create_is_well_formed",
      """
        {publish_check.is_text};
        {publish_check.is_statement};
        {replaced_sql.is_well_formed_v1}
        """,
    ),
    db.step(
      "only_well_formed_questions_are_published",
      publish_check.only_well_formed_questions_are_published,
    ),
    // An older build would mark a possibility as its plain statement, so it mustn't start.
    db.step(
      "mark_possibilities",
      """
        {replaced_sql.premises_of_v1};
        {publish_check.denial_of};
        {publish_check.verdict_for};
        {replaced_sql.is_fit_to_publish_v2};
        {publish_check.is_flag.untyped};
        {replaced_sql.is_well_formed_v2}
        """,
    ).block_rollback(),
    db.step(
      "mark_options",
      """
        {publish_check.solution_of};
        {replaced_sql.right_options_v1};
        {publish_check.is_fit_to_publish};
        {publish_check.are_numbers};
        {replaced_sql.is_option_v1};
        {publish_check.is_well_formed}
        """,
    ),
    // An attempt that chose an option has an empty list of answers.
    db.step("add_attempt_option", "alter table attempt add column chosen_option bigint"),
    db.step(
      "create_attempt_in_order",
      """
        create index concurrently if not exists attempt_in_order
          on attempt (question_id, candidate_id, id)
        """,
    ),
    db.step(
      "ignore_unread_members",
      """
        {publish_check.option_of};
        {publish_check.right_options};
        {publish_check.is_option};
        {publish_check.names_in};
        {publish_check.premises_of}
        """,
    ),
    db.step(
      "marks_split_no_published_group",
      """
        {publish_check.is_split_by_marks};
        {publish_check.marks_split_no_published_group}
        """,
    ),
  ]
}
