// Records candidates' mistakes, and shows a tutor which ones keep recurring on their questions.
// The commonest are those that the most candidates made, so that one candidate's retries don't
// decide the order.
import format
import json { Json }
import sql { Row }
import server/db { Page, Tx }
import server/http
import server/owned
import server/verbs { Verbs }
import ./access { Candidate, SeenMistake, Tutor }
import ./feedback { Counted }
import ./mistakes { Mistake }

pub fn add_routes(edit router: http.Router<Text>) {
  router.read("GET /mistakes", list_kinds)
  router.read("GET /mistakes/steps", list_steps)
}

// `mistakes` has a place for each conclusion.
pub fn record(
  candidate: Candidate,
  edit tx: Tx,
  question_id: Int,
  attempt_id: Int,
  mistakes: [Counted?],
) {
  for at, mistake in mistakes {
    Counted { kind, is_inferred, from_lines, to_line } = mistake else continue
    tx.execute("""
      insert into {access.own_mistakes(candidate)}
        (question_id, attempt_id, conclusion, kind, is_inferred, from_lines, to_line)
      values ({question_id}, {attempt_id}, {at + 1}, {kind}, {is_inferred},
        {from_lines}::text[], {to_line})
      """)
  }
}

data Recorded is Row { conclusion: Int, counted: Counted }

// Returns an attempt's mistakes, by their conclusions' numbers.
pub fn recorded(candidate: Candidate, edit tx: Tx, attempt_id: Int) -> Map<Int, Counted> {
  rows = tx.all<Recorded>(
    "select * from {access.own_mistakes(candidate)} where attempt_id = {attempt_id}"
  )
  Map.of(rows, row => (row.conclusion, row.counted))
}

data Filter is http.Query { question_id: Int? = none, kind: Mistake? = none }

fn matching(tutor: Tutor, filter: Filter) -> sql.Rows<SeenMistake> {
  var rows = access.mistakes_on_own_questions(tutor)
  if filter.question_id is some(id) { rows = rows.where("question_id = {id}") }
  if filter.kind is some(kind) { rows = rows.where("kind = {kind}") }
  rows
}

// `times_inferred` says how many of the `times` were inferred from a verdict, and not seen in a
// step.
data Tally is Json, Row { candidates: Int, times: Int, times_inferred: Int }

const tally: Sql = """
  count(distinct candidate_id) as candidates, count(*) as times,
  count(*) filter (where is_inferred) as times_inferred
  """

data KindRow is Row { kind: Mistake, tally: Tally }
data RecurringKind is Json { kind: Mistake, advice: Text, tally: format.Flat<Tally> }
data Kinds is Json { items: List<RecurringKind> }

fn list_kinds(tutor: Tutor, filter: Filter) -> Kinds {
  rows = db.all<KindRow>("""
    select kind, {tally} from {matching(tutor, filter)}
    group by kind order by candidates desc, times desc, kind
    """)
  Kinds {
    items: rows.map(row => RecurringKind {
      kind: row.kind,
      advice: row.kind.advice,
      tally: format.Flat(row.tally),
    }),
  }
}

// `first_id` breaks ties between pages.
data StepRow is Row {
  first_id: Int,
  question_id: Int,
  kind: Mistake,
  from_lines: List<Text>,
  to_line: Text,
  tally: Tally,
}

data RecurringStep is Json {
  question_id: Int,
  kind: Mistake,
  from: List<Text>,
  to: Text,
  tally: format.Flat<Tally>,
}

fn list_steps(tutor: Tutor, filter: Filter, paging: owned.Wanted<100>) -> Page<RecurringStep> {
  rows: sql.Rows<StepRow> = """
    select min(id) as first_id, question_id, kind, from_lines, to_line, {tally}
    from {matching(tutor, filter)} group by question_id, kind, from_lines, to_line
    """
  page = db.page<StepRow>(rows, "candidates desc, times desc, first_id desc", paging.page())
  items = page.items.map(row => RecurringStep {
    question_id: row.question_id,
    kind: row.kind,
    from: row.from_lines,
    to: row.to_line,
    tally: format.Flat(row.tally),
  })

  Page { items, next: page.next }
}
