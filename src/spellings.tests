import unicode
import ./answers { Answer, Step }
import ./helpers { asking, said }

test "a group keeps its first spelling" {
  expect asking("all Poets teachers, no TEACHERS कवि", "some poets कवि").respelled()
    == asking("all Poets teachers, no teachers कवि", "some Poets कवि")
}

test "spacing inside a name is ignored, and an unknown name isn't guessed at" {
  statement = Statement { form: :all_are, subject: "civil servants", predicate: "poets" }
  spellings = Question { ..asking("all a b", "all a b"), statements: [statement] }.spellings()
  expect spellings.respell_as_first(Statement { ..statement, subject: "Civil  servants" })
    == statement
  expect spellings.respell_as_first(said("all poet poets")) is none
}

// ## A step's names, on a question that spells a group in several ways

// An early build took each of these for a different group.
table Spelling | text: Str {
  plain        | "king's caf\u{e9} ex-men"
  curly        | "king\u{2019}s caf\u{e9} ex-men"
  no_break     | "king's\u{a0}caf\u{e9} ex-men"
  hyphen       | "king's caf\u{e9} ex\u{2011}men"
  invisible    | "king's caf\u{e9} ex-men\u{200b}"
}

type Position = Int where 0 <= it < 19

data Retyping {
  capitals: [Bool; 19],
  more_spaces: [Bool; 2],
  splits_accent: Bool,
  mark_after: Position?,
}

fn Retyping.of(self, name: Str) -> Group {
  var typed = "", gaps = 0
  for at, char in name.char_list() {
    typed.push_char(if @capitals[at] { unicode.upper_char(char) } else { char })
    if @mark_after == at { typed.push_char('\u{200e}') }
    if char == ' ' {
      if @more_spaces[gaps] { typed.push(' ') }
      gaps += 1
    }
  }

  if @splits_accent { unicode.nfd(typed) } else { typed }
}

// What a step's name is read as, on a question that has these spellings in this order.
fn meant_by(typed: Group, spellings: [Group]) -> Group {
  statements = spellings.map(name => Statement { form: :all_are, subject: name, predicate: "b" })
  step = Step {
    from: [],
    statement: Statement { form: :all_are, subject: typed, predicate: typed },
  }

  question = Question { ..asking("all b b", "all b b"), statements }
  to = Answer { verdict: :certain, steps: [step] }.inferences(question)[0].to
  expect to.subject == to.predicate
  to.subject
}

test "a retyped spelling means that one, or the first if the question doesn't have it" (
  used: [Spelling; 3],
  retyping: Retyping,
) {
  spellings: List<Group> = used[..].map(each => copy each.text)
  for meant in Spelling.all {
    expect meant_by(retyping.of(meant.text), spellings)
      == if used.has(meant) { meant.text } else { used[0].text }
  }
}

// Only another program could save such spellings.
test "of spellings that differ only in case or accents, a name means the closest, and then the first" {
  spellings: List<Group> = ["Caf\u{e9}s\u{200b}", "Caf\u{e9}s", "caf\u{e9}s", "cafe\u{301}s"]
  for name in spellings {
    expect meant_by(name, spellings) == name and meant_by("\u{200f}{name}", spellings) == name
  }

  expect meant_by("CAF\u{c9}S", spellings) == spellings[1]
  expect meant_by("CAFE\u{301}S", spellings) == spellings[3]
}
