// The routes by which tutors write and publish questions.
import error
import json { Json }
import sql { Row }
import server/db { Page, Tx }
import server/http { Created }
import server/owned
import server/row
import server/verbs { Verbs }
import ./access { Tutor }
import ./database { Saved }
import ./names { can_be_seen }
import ./questions { Question }
import ./review { Review }
import ./statements { Statement }

pub fn add_routes(edit router: http.Router<Text>) {
  router.change_then(
    "POST /questions",
    add_question,
    (tutor, tx, id) => Created(try find_reviewed(tutor, edit tx, id)),
  )
  router.read("GET /questions", list_questions)
  router.query("GET /questions/:id", show_question)
  router.change_then("PUT /questions/:id", replace_question, find_reviewed)
  router.change("DELETE /questions/:id", delete_question)
  router.with_errors(quoting_names, group => group.change("POST /questions/:id/publish", publish))
  router.change("POST /questions/:id/withdraw", withdraw)
}

const max_questions_per_tutor = 10_000

type Status = draft | published | withdrawn
Status is Json
Status is Row

data Stored is Json { id: Int, status: Status, question: json.AsText<Question> }
Stored is Row { question as "content" }

data Reviewed is Json { id: Int, status: Status, question: Question, review: Review }

fn find_reviewed(tutor: Tutor, edit tx: Tx, id: Int) -> Reviewed? {
  stored = try tx.find<Stored>(access.own_questions(tutor), id)
  question = stored.question.value
  Reviewed { id, status: stored.status, question, review: review.review(question) }
}

fn check_names(statement: Statement, path: Str) {
  for (field, name) in [("subject", statement.subject), ("predicate", statement.predicate)] {
    if not can_be_seen(name) {
      fail error.with_field(
        error.bad_request("has only invisible characters and spaces"),
        "{path}.{field}",
      )
    }
  }
}

// Refuses a question with a name that can't be seen, or whose fields don't agree with each other.
fn check_fields(question: Question) {
  for at, statement in question.statements { check_names(statement, "statements[{at}]") }
  for at, conclusion in question.conclusions {
    check_names(conclusion.statement, "conclusions[{at}].statement")
  }

  if question.key_option is not none {
    _ = error.check_field("options", question.options, "is needed")
  }

  offered = question.options else {
    for at, conclusion in question.conclusions {
      _ = error.check_field("conclusions[{at}].key", conclusion.key, "is needed")
    }

    return
  }

  key = error.check_field("key_option", question.key_option, "is needed")
  if not (1 <= key <= offered.size) {
    fail error.with_field(error.bad_request("is out of range"), "key_option")
  }

  if offered.find_where(option => option.goes_past(question.conclusions.size)) is some(at) {
    fail error.with_field(error.bad_request("has a number that's out of range"), "options[{at}]")
  }
}

fn as_saved(question: Question) -> json.AsText<Question> {
  json.AsText(question.without_marks().respelled())
}

fn add_question(tutor: Tutor, edit tx: Tx, question: Question) -> Saved {
  check_fields(question)
  own = access.own_questions(tutor)
  if row.required(tx.one<Int>("select count(*) from {own}")) >= max_questions_per_tutor {
    fail error.conflict("You have as many questions as one tutor may.", code: "over_quota")
  }

  database.saved(row.required(tx.execute_one<Int>("""
    insert into {own} (content) values ({as_saved(question)}) returning id
    """)))
}

fn list_questions(tutor: Tutor, paging: owned.Wanted<100>) -> Page<Stored> {
  db.page<Stored>(access.own_questions(tutor), "id", paging.page())
}

fn show_question(tutor: Tutor, edit tx: Tx, id: Int) -> Reviewed {
  error.found(find_reviewed(tutor, edit tx, id))
}

fn find_own(tutor: Tutor, edit tx: Tx, id: Int) -> Stored {
  error.found(tx.find<Stored>(access.own_questions(tutor), id))
}

fn Stored.check_is_draft(self) {
  if @status != :draft {
    fail error.conflict("A question can't change once it has been published.", code: "not_a_draft")
  }
}

fn replace_question(tutor: Tutor, edit tx: Tx, id: Int, question: Question) -> Saved {
  check_fields(question)
  find_own(tutor, edit tx, id).check_is_draft()
  tx.must_change("""
    update {access.own_questions(tutor)} set content = {as_saved(question)} where id = {id}
    """)
  database.saved(id)
}

fn delete_question(tutor: Tutor, edit tx: Tx, id: Int) {
  find_own(tutor, edit tx, id).check_is_draft()
  tx.must_change("delete from {access.own_questions(tutor)} where id = {id}")
}

fn publish(tutor: Tutor, edit tx: Tx, id: Int) {
  stored = find_own(tutor, edit tx, id)
  match review.find_flaw(stored.question.value) {
    none => set_status(tutor, edit tx, stored, :published)
    some(:two_spellings) => fail error.conflict(
      "A group is spelled in two ways. Save the question again, as a new one if it isn't a draft.",
      code: "two_spellings",
    )
    some(:negated_names(names)) => fail error.with_sentence(
      error.conflict(code: "negated_name"),
      `A group's name can't begin with the word "not": {names}. Rename the group, or drop the "not" and use the form no or some_not.`,
      [("names", names.map(name => "\"{name}\"").join(", "))],
    )
    some(:similar_names(pairs)) => fail error.with_sentence(
      error.conflict(code: "similar_names"),
      `These would be marked as different groups: {names}. If two mean the same, use one name throughout. If not, rename one of them.`,
      [("names", pairs.map(pair => "\"{pair.0}\" and \"{pair.1}\"").join("; "))],
    )
    some(:contradictory) =>
      fail error.conflict("The statements contradict each other.", code: "contradictory")
    some(:no_right_option) =>
      fail error.conflict("None of the options is right.", code: "no_right_option")
    some(:wrong_key_option) => fail error.conflict("The key option is wrong.", code: "wrong_key")
    some(:wrong_key(number)) =>
      fail error.conflict("The key to conclusion {number} is wrong.", code: "wrong_key")
  }
}

// An error's message is logged, so a refusal has the tutor's names beside it, and they're only put
// into the reply.
fn quoting_names(request: http.Request, refusal: error.Error) -> http.Response {
  some((sentence, [("names", names)])) =
    refusal.sentence() else return http.json_errors(request, refusal)
  message = sentence.replace(`{names}`, names)
  http.json(
    refusal.status,
    json.object().text("error", message).text("code", refusal.client_code()).finish(),
  )
}

// Candidates no longer find the question, but keep their attempts at it.
fn withdraw(tutor: Tutor, edit tx: Tx, id: Int) {
  stored = find_own(tutor, edit tx, id)
  if stored.status == :draft {
    fail error.conflict("That question is a draft.", code: "not_published")
  }

  set_status(tutor, edit tx, stored, :withdrawn)
}

// `stored` is the row as this transaction read it. The database refuses to publish a question that
// isn't fit however it's asked, but a route that leaves the check to it would fail with 500.
fn set_status(tutor: Tutor, edit tx: Tx, stored: Stored, status: Status) {
  proved require if status == :published { review.is_fit_to_publish(stored.question.value) }

  tx.must_change(
    "update {access.own_questions(tutor)} set status = {status} where id = {stored.id}"
  )
}
