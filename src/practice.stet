// The routes by which candidates find questions and answer them.
import error
import format
import json { Json }
import sql { Row }
import server/db { Page, Tx }
import server/http { Created, SignedIn }
import server/owned
import server/row
import server/verbs { Verbs }
import ./access { Candidate, OpenQuestion }
import ./answers { Answer }
import ./attempts
import ./chains
import ./choices
import ./database { Saved }
import ./feedback { Feedback, Graded }
import ./options { Option }
import ./pairs { ProvedPair }
import ./questions { Conclusion }
import ./reports
import ./results { Results }
import ./statements { Statement }
import ./wording

pub fn add_routes(edit router: http.Router<Text>) {
  // A verdict would give a key away, so one is only worked out for an attempt.
  claim never uses chains.search except [add_attempt, find_marked]

  router.query("GET /practice", list_posed)
  router.query("GET /practice/:id", show_posed)
  router.change_then(
    "POST /practice/:id/attempts",
    add_attempt,
    (candidate, tx, id) => Created(try find_marked(candidate, edit tx, id)),
  )
  router.read("GET /attempts", list_attempts)
  router.query("GET /attempts/:id", show_attempt)
}

// ## Questions

data Line { number: Int, text: Text, statement: Statement, is_possibility: Bool = false }
Line is Json { omits_defaults = true }

data PosedOption is Json { number: Int, text: Text }

// A question without its key.
data Posed is Json {
  id: Int,
  title: Text,
  groups_have_members: Bool,
  statements: List<Line>,
  conclusions: List<Line>,
  options: List<PosedOption>?,
}

spec fn are_numbered(lines: [Line], list: [Statement]) -> Bool {
  lines.size == list.size and every at, line in lines {
    line.number == at + 1 and line.statement == list[at] and line.text == wording.words(list[at])
  }
}

spec fn are_posed(lines: [Line], list: [Conclusion]) -> Bool {
  lines.size == list.size and every at, line in lines {
    line.number == at + 1
      and line.statement == list[at].statement
      and line.is_possibility == list[at].is_possibility
      and line.text == wording.conclusion_words(list[at])
  }
}

fn numbered(list: [Statement]) -> List<Line> {
  List.filled_by(list.size, at => Line {
    number: at + 1,
    text: list[at].in_words(),
    statement: list[at],
  })
}

fn numbered_conclusions(list: [Conclusion]) -> List<Line> {
  List.filled_by(list.size, at => Line {
    number: at + 1,
    text: list[at].in_words(),
    statement: list[at].statement,
    is_possibility: list[at].is_possibility,
  })
}

fn numbered_options(list: [Option], conclusions: Int) -> List<PosedOption> {
  List.filled_by(list.size, at => PosedOption {
    number: at + 1,
    text: list[at].in_words(conclusions),
  })
}

fn pose(open: OpenQuestion) -> Posed {
  // Candidates see the question that they're graded on, with the numbers that steps and proofs
  // cite.
  spec asked = open.content.value
  claim result.groups_have_members == asked.groups_have_members
  claim are_numbered(result.statements, asked.statements)
  claim are_posed(result.conclusions, asked.conclusions)
  claim if asked.options is some(offered) {
    result.options is some(shown) and shown.size == offered.size and every at, option in shown {
      option.number == at + 1 and option.text == offered[at].in_words(asked.conclusions.size)
    }
  } else {
    result.options is none
  }

  question = open.content.value
  Posed {
    id: open.id,
    title: question.title,
    groups_have_members: question.groups_have_members,
    statements: numbered(question.statements),
    conclusions: numbered_conclusions(question.conclusions),
    options: question.options.map(offered => numbered_options(offered, question.conclusions.size)),
  }
}

// A question is posed in the same way whatever its keys are.
pub proof fn keys_are_not_posed(one: OpenQuestion, other: OpenQuestion) {
  require one.id == other.id and one.content.value.differs_only_in_keys(other.content.value)
  claim pose(one) == pose(other)
}

data WithResults is Json { posed: format.Flat<Posed>, results: Results }

fn pose_with_results(
  caller: SignedIn<Text>,
  edit tx: Tx,
  questions: [OpenQuestion],
) -> List<WithResults> {
  counted = results.of_each(caller, edit tx, questions)
  List.filled_by(questions.size, at => WithResults {
    posed: format.Flat(pose(questions[at])),
    results: counted[at],
  })
}

fn list_posed(caller: SignedIn<Text>, edit tx: Tx, paging: owned.Wanted<100>) -> Page<WithResults> {
  page = tx.page<OpenQuestion>(access.published_questions(), "id", paging.page())
  Page { items: pose_with_results(caller, edit tx, page.items), next: page.next }
}

fn show_posed(caller: SignedIn<Text>, edit tx: Tx, id: Int) -> WithResults {
  open = error.found(tx.find<OpenQuestion>(access.published_questions(), id))
  pose_with_results(caller, edit tx, [open])[0]
}

// ## Attempts

const max_attempts_per_question = 100

data NewAttempt { answers: List<Answer>?, option: Int? }
NewAttempt is Json { null_is_none = false }

// The two ways to attempt a question.
type Sent = answers(List<Answer>) | option(Int)

fn NewAttempt.sent(self) -> Sent {
  if @option is some(number) {
    if @answers is none { return :option(number) }
    fail error.with_field(error.bad_request("can't be sent with answers"), "option")
  }

  // An earlier build couldn't read a step that was saved with a direction mark.
  typed = error.check_field("answers", @answers, "is needed")
  :answers(typed.map(answer => answer.without_marks()))
}

data Attempt is Json, Row { id: Int, question_id: Int, created_at: Moment, score: Int, out_of: Int }
data Stored is Row { attempt: Attempt, answers: json.AsText<List<Answer>>, chosen_option: Int? }

// Only an attempt that chose an option has `option`, `right_option` and `pairs`.
data Marked is Json {
  attempt: format.Flat<Attempt>,
  option: Int? = none,
  right_option: Int? = none,
  pairs: List<ProvedPair>? = none,
  feedback: List<Feedback>,
}

fn add_attempt(candidate: Candidate, edit tx: Tx, id: Int, new: NewAttempt) -> Saved {
  sent = new.sent()
  question = error.found(tx.find<OpenQuestion>(access.published_questions(), id)).content.value
  check_quota(candidate, edit tx, id)
  graded = match sent {
    :answers(given) => attempts.grade(question, given)
    :option(number) => choices.grade(question, number)
  }

  save_attempt(candidate, edit tx, id, sent, graded)
}

fn check_quota(candidate: Candidate, edit tx: Tx, question_id: Int) {
  earlier = row.required(
    tx.one<Int>(
      "select count(*) from {access.own_attempts(candidate)} where question_id = {question_id}"
    )
  )
  if earlier >= max_attempts_per_question {
    fail error.conflict(
      "You've tried this question as often as one candidate may.",
      code: "over_quota",
    )
  }
}

fn save_attempt(
  candidate: Candidate,
  edit tx: Tx,
  question_id: Int,
  sent: Sent,
  graded: Graded,
) -> Saved {
  given: List<Answer> = if sent is :answers(each) { each } else { [] }
  chosen_option: Int? = if sent is :option(number) { number } else { none }
  attempt_id = row.required(tx.execute_one<Int>("""
    insert into {access.own_attempts(candidate)} (question_id, answers, chosen_option, score, out_of)
    values ({question_id}, {json.AsText(given)}, {chosen_option}, {graded.score}, {graded.out_of})
    returning id
    """))
  reports.record(candidate, edit tx, question_id, attempt_id, graded.mistakes)
  database.saved(attempt_id)
}

// A published question never changes, so the evidence can be worked out again from the answers. But
// builds differ in how they name mistakes, so those are read from what the reports count.
fn find_marked(candidate: Candidate, edit tx: Tx, id: Int) -> Marked? {
  Stored { attempt, answers: sent, chosen_option } =
    try tx.find<Stored>(access.own_attempts(candidate), id)
  question = row.required(
    tx.find<OpenQuestion>(access.attempted_questions(candidate), attempt.question_id)
  ).content.value
  counted = reports.recorded(candidate, edit tx, id)
  if chosen_option is some(option) {
    return Marked {
      attempt: format.Flat(attempt),
      option,
      right_option: options.right_option(question),
      pairs: pairs.with_proofs(question),
      feedback: choices.give_feedback(question, option, counted),
    }
  }

  Marked {
    attempt: format.Flat(attempt),
    feedback: attempts.give_feedback(question, sent.value, counted),
  }
}

fn list_attempts(candidate: Candidate, paging: owned.Wanted<100>) -> Page<Attempt> {
  db.page<Attempt>(access.own_attempts(candidate), "id desc", paging.page())
}

fn show_attempt(candidate: Candidate, edit tx: Tx, id: Int) -> Marked {
  error.found(find_marked(candidate, edit tx, id))
}
