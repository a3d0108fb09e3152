// Who is calling, and which rows they may reach. A statement takes each table from one of these
// functions, and the library adds the owner's condition, so a handler can't forget it.

import error
import json { Json }
import keys
import sql { Row }
import server/auth
import server/db { Tx }
import server/http { SignedIn, Staff }
import server/tables
import server/verbs
import ./mistakes { Mistake }
import ./questions { Question }

// ## Callers

// In order of rank, since the library knows a role by its number.
pub type Role = candidate | tutor | admin
pub Role is Json
pub Role is Row

// A tutor or an admin.
pub type Tutor = verbs.HasRole<Text, 1>

// Only candidates answer, so that a tutor's own tries don't count among the mistakes.
pub check Candidate { caller: SignedIn<Text> }

pub Candidate is verbs.Caller<Text> {
  checks = ["candidate"]
  fn admit(take by: SignedIn<Text>, _given: (), edit _tx: verbs.NoDatabase) -> Candidate {
    if by.role != Int(Role.candidate) { fail error.forbidden("Only candidates make attempts.") }
    Candidate { caller: by }
  }
}

// The first migration adds this account, which is an admin.
const admin_id: Str = "1"

data TokenOwner is Row { id: Int, role: Role }

// The admin's token is a setting. Every other is stored, as its hash.
pub fn sign_in(request: http.SignInRequest, admin_token: keys.Key) -> auth.SignIn<Text> {
  proof = auth.verify_key("ADMIN_TOKEN", request.bearer(), admin_token) catch e {
    return auth.key_unavailable(e)
  }

  if proof is not none {
    return auth.by_proof_lookup(proof, _ => :found(copy admin_id, Int(Role.admin)))
  }

  auth.by_hash(request.bearer(), hash => {
    owner = Accounts.whole().find_by_token<TokenOwner>("token_hash", hash) else return :unknown
    :found("{owner.id}", Int(owner.role))
  })
}

// ## Tables

pub type Accounts {}

Accounts is tables.OfMember {
  name = "account"
  member_column = "id"
}

pub fn accounts_for_staff(staff: Staff<Text>) -> sql.Writable<Accounts, sql.Everyone> {
  Accounts.whole().for_staff(staff)
}

pub type Questions {}

Questions is tables.OfMember {
  name = "question"
  member_column = "tutor_id"
}

pub fn own_questions(tutor: Tutor) -> sql.Writable<Questions> {
  Questions.writable(tutor.caller.owner())
}

// This has the answer key, so it mustn't be sent as it is.
pub data OpenQuestion is Row { id: Int, content: json.AsText<Question> }

pub fn published_questions() -> sql.Rows<OpenQuestion> {
  Questions.whole().any_owner_read<OpenQuestion>("status = 'published'")
}

// Some of these may since have been withdrawn.
pub fn attempted_questions(candidate: Candidate) -> sql.Rows<OpenQuestion> {
  Questions.whole().any_owner_read<OpenQuestion>(
    "id in (select question_id from {own_attempts(candidate)})"
  )
}

pub type Attempts {}

Attempts is tables.OfMember {
  name = "attempt"
  member_column = "candidate_id"
  may_cross = ["question_id"]
}

pub fn own_attempts(candidate: Candidate) -> sql.Writable<Attempts> {
  tables.any_owner_references<Attempts>()  // A candidate answers a tutor's question.
  Attempts.writable(candidate.caller.owner())
}

// Returns those of the questions that the caller hasn't attempted, or none of them unless the
// caller is a candidate, since nobody else answers.
pub fn yet_to_answer(caller: SignedIn<Text>, edit tx: Tx, question_ids: [Int]) -> List<Int> {
  if caller.role != Int(Role.candidate) { return [] }
  answered = tx.all<Int>("""
    select distinct question_id from {Attempts.readable(caller.owner())}
    where question_id = any({question_ids})
    """)
  question_ids.filter(id => not answered.has(id))
}

data AnyAttempt is Row {
  id: Int,
  candidate_id: Int,
  question_id: Int,
  score: Int,
  out_of: Int,
  chosen_option: Int?,
}

// How many candidates' first attempts at a question ended in one way.
pub data Outcome is Row {
  question_id: Int,
  chosen_option: Int?,
  has_full_marks: Bool,
  candidates: Int,
}

// This reads everyone's attempts, so it only gives out counts. There may be a hundred times as many
// retries as first attempts, so it jumps from one candidate's first attempt to the next's, along
// the index attempt_in_order. No account has the id 0.
//
// A jump may land on the next question, and only then is that tested for. Given the question's id
// inside the jump, Postgres may walk attempt_by_candidate instead, through every other question's
// attempts.
pub fn first_outcomes(question_ids: [Int]) -> sql.Rows<Outcome> {
  attempts = Attempts.whole().any_owner_read<AnyAttempt>("true")
  """
    with recursive first (question_id, candidate_id, chosen_option, has_full_marks) as (
      select question_id, 0::bigint, null::bigint, false
      from unnest({question_ids}::bigint[]) as question_id
      union all
      select next.* from first, lateral (
        select attempt.question_id, attempt.candidate_id, attempt.chosen_option,
          attempt.score = attempt.out_of
        from {attempts}
        where (attempt.question_id, attempt.candidate_id) > (first.question_id, first.candidate_id)
        order by attempt.question_id, attempt.candidate_id, attempt.id limit 1) as next
      where next.question_id = first.question_id)
    select question_id, chosen_option, has_full_marks, count(*) as candidates
    from first where candidate_id > 0 group by question_id, chosen_option, has_full_marks
    """
}

pub type Mistakes {}

Mistakes is tables.OfMember {
  name = "mistake"
  member_column = "candidate_id"
}

pub fn own_mistakes(candidate: Candidate) -> sql.Writable<Mistakes> {
  Mistakes.writable(candidate.caller.owner())
}

pub data SeenMistake is Row {
  id: Int,
  candidate_id: Int,
  question_id: Int,
  kind: Mistake,
  is_inferred: Bool,
  from_lines: List<Text>,
  to_line: Text,
}

pub fn mistakes_on_own_questions(tutor: Tutor) -> sql.Rows<SeenMistake> {
  Mistakes.whole().any_owner_read<SeenMistake>(
    "question_id in (select question.id from {own_questions(tutor)})"
  )
}
