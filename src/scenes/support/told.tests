// The mistakes that candidates were told of, and a slow count of them to compare the reports with.
import json { Json }
import server/scenarios { Reply, TestClient }
import /src/feedback { Feedback }
import ./direct_sql { is_accepted }
import ./sittings { Place }

// One mistake, as a candidate was told of it.
pub data Told {
  candidate: Place,
  question_id: Int,
  kind: Text,
  from: List<Text>,
  to: Text,
  is_inferred: Bool,
}

pub fn mistakes_told(marked: Reply, candidate: Place) -> List<Told> {
  var told = List<Told>()
  for given in json.decode<List<Feedback>>(marked.json_at("feedback")) {
    mistake = given.mistake else continue
    told.push(Told {
      candidate,
      question_id: marked.int_at("question_id"),
      kind: mistake.kind.name,
      from: mistake.from,
      to: mistake.to,
      is_inferred: mistake.is_inferred,
    })
  }

  told
}

// Each mistake in the reply, as "kind: from / to".
pub fn named_in(marked: Reply) -> List<Text> {
  mistakes_told(marked, :first).map(told => "{told.kind}: {told.from.join(", ")} / {told.to}")
}

// ## As an earlier build stored them

pub fn was_told(kind: Str, from: List<Text>, to: Str, is_inferred: Bool = true) -> Told {
  Told { candidate: :first, question_id: 1, kind, from, to, is_inferred }
}

// Stores an answer by the candidate named "first" to question 1, which has one conclusion. The rows
// are written out, so that they stay as that build left them whatever this one would save.
pub fn save_old_attempt(answer: Str, mistake: Told?, score: Int = 0) {
  expect is_accepted("""
    insert into attempt (candidate_id, question_id, answers, score, out_of)
    select id, 1, jsonb_build_array({answer}::text::jsonb), {score}, 1 from account where name = 'first'
    """)
  told = mistake else return
  expect is_accepted("""
    insert into mistake
      (candidate_id, question_id, attempt_id, conclusion, kind, is_inferred, from_lines, to_line)
    select candidate_id, 1, id, 1, {told.kind}, {told.is_inferred}, {told.from}::text[], {told.to}
    from attempt order by id desc limit 1
    """)
}

// ## The reports

// A line's kind, candidates, times and times inferred.
pub fn tally_at(report: Reply, at: Int) -> (Text, Int, Int, Int) {
  item = "items.{at}"
  (
    report.text_at("{item}.kind"),
    report.int_at("{item}.candidates"),
    report.int_at("{item}.times"),
    report.int_at("{item}.times_inferred"),
  )
}

// A line of either report.
data ReportLine is Json {
  question_id: Int = 0,
  kind: Text,
  from: List<Text> = [],
  to: Text = "",
  candidates: Int,
  times: Int,
  times_inferred: Int,
}

data Report is Json { items: List<ReportLine>, next: Text? = none }

fn count_by_step(told: [Told]) -> List<ReportLine> {
  told
    .group_by(one => (one.question_id, copy one.kind, copy one.from, copy one.to))
    .map((_, same) => ReportLine {
      question_id: same[0].question_id,
      kind: same[0].kind,
      from: same[0].from,
      to: same[0].to,
      candidates: Place.all.count(candidate => same.any(one => one.candidate == candidate)),
      times: same.size,
      times_inferred: same.count(one => one.is_inferred),
    })
}

fn count_by_kind(told: [Told]) -> List<ReportLine> {
  count_by_step(told.map(one => Told { ..one, question_id: 0, from: [], to: "" }))
}

fn read_report(tutor: TestClient, path: Str) -> List<ReportLine> {
  var page = json.decode<Report>(tutor.get(path).body), lines = List<ReportLine>()
  loop {
    lines.extend(page.items)
    next = page.next else return lines
    page = json.decode<Report>(tutor.get("{path}&after={next}").body)
  }
}

pub fn check_reports(tutor: TestClient, filter: Str, told: [Told]) {
  for (path, expected) in [
    ("/mistakes?{filter}", count_by_kind(told)),
    ("/mistakes/steps?limit=4&{filter}", count_by_step(told)),
  ] {
    lines = read_report(tutor, path)
    expect lines.map(line => json.encode(line)).sorted()
      == expected.map(line => json.encode(line)).sorted()
    expect lines.map(line => (-line.candidates, -line.times)).is_sorted()
  }
}
