import ./answers { Step }
import ./attempts
import ./explanations
import ./feedback { Feedback }
import ./helpers { asking }
import ./statements { Form, Statement }

// A name as it's typed and as it's meant, and as the two sorts of build that misread steps read it.
table Name | typed: Str   | meant: Str   | as_first: Str | unless_copied: Str {
  a        | "a"          | "a"          | "a"           | "a"
  b        | "b"          | "b"          | "b"           | "b"
  plain    | "o'c"        | "o'c"        | "o'c"         | "o'c"
  curly    | "o\u{2019}c" | "o\u{2019}c" | "o'c"         | "o\u{2019}c"
  capital  | "O\u{2019}C" | "o\u{2019}c" | "o'c"         | "o'c"
}

type Reading = typed | meant | as_first | unless_copied

fn Name.read(self, reading: Reading) -> Str {
  match reading {
    :typed => @typed
    :meant => @meant
    :as_first => @as_first
    :unless_copied => @unless_copied
  }
}

data Line { form: Form, subject: Name, predicate: Name }
type Lines = List<Line> where 1 <= it.size <= 3

fn Line.read(self, reading: Reading) -> Statement {
  Statement { form: @form, subject: @subject.read(reading), predicate: @predicate.read(reading) }
}

fn all_are(subject: Name, predicate: Name) -> Line { Line { form: :all_are, subject, predicate } }

// Its first statement says nothing, but gives the plain spelling first.
fn two_spellings(given: [Line]) -> Question {
  lines = [all_are(:plain, :plain)] + given + [all_are(:curly, :curly)]
  Question {
    ..asking("all a a", "some a b", groups_have_members: true),
    statements: lines.map(line => line.read(:meant)),
  }
}

fn answering(steps: [(List<Int>, Line)], reading: Reading) -> Answer {
  Answer {
    verdict: :certain,
    steps: steps.map(((from, line)) => Step { from, statement: line.read(reading) }),
  }
}

// What a build that read the steps in that way would have stored.
fn stored(question: Question, steps: [(List<Int>, Line)], reading: Reading) -> Counted? {
  attempts.grade(question, [answering(steps, reading)]).mistakes[0]
}

fn shown(question: Question, steps: [(List<Int>, Line)], counted: Counted?) -> Feedback {
  var by_number = Map<Int, Counted>()
  if counted is some(mistake) { by_number[1] = mistake }
  attempts.give_feedback(question, [answering(steps, :typed)], by_number)[0]
}

fn check_every_reading(question: Question, steps: [(List<Int>, Line)]) {
  today = shown(question, steps, stored(question, steps, :meant))
  for reading in Reading.all {
    expect shown(question, steps, stored(question, steps, reading)) == today
  }
}

test "however a build misread its steps, an attempt shows what the same answer gets today" (
  given: Lines,
  drawn: List<([Bool; 7], Line)>,
) {
  question = two_spellings(given)
  if explanations.contradiction(question) is not none { return }
  var steps = List<(List<Int>, Line)>()
  for (cites, line) in drawn.first_items(3) {
    lines = question.statements.size + steps.size
    steps.push((List.filled_by(lines, at => at + 1).filter(number => cites[number - 1]), line))
  }

  check_every_reading(question, steps)
}

test "a misread step counts if the blamed one cites it, whether or not the mistake quotes it" {
  question = two_spellings([all_are(:a, :plain), all_are(:a, :curly), all_are(:b, :plain)])
  middle = ([2, 3].list(), all_are(:a, each(Name.curly, :capital)))
  last = each(all_are(:a, :b), all_are(:b, :a), all_are(:curly, :b))
  check_every_reading(question, [middle, ([4, 6], last)])
}

test "a step that was read rightly keeps the name that its mistake was given" {
  question = two_spellings([all_are(:a, :b), all_are(:b, :curly)])
  steps = [([2, 3].list(), all_are(:curly, :a))]
  today = stored(question, steps, :meant) else panic("it reverses a chain")
  expect today.kind == :reversed_all
  expect shown(question, steps, Counted { ..today, kind: :unsupported }).mistake?.kind
    == :unsupported
}
