// Questions and answers that several scenes use.
import json
import /src/answers { Answer, Step }
import /src/helpers { asking_with_members, five, offering }
import /src/names { Group }
import /src/options { Option, Options }
import /src/questions { Question }
import /src/statements { Statement }

// ## Questions

// A question as JSON, which is fit to publish.
pub const poets: Str = """
  \{"title": "Poets", "groups_have_members": false,
   "statements": [\{"form": "all", "subject": "poets", "predicate": "teachers"}],
   "conclusions": [
     \{"statement": \{"form": "all", "subject": "teachers", "predicate": "poets"}, "key": "undecided"}]}
  """

// "All poets are teachers", so "some teachers are poets" is certain.
pub fn some_teachers() -> Question {
  asking_with_members("all poets teachers", "some teachers poets", :certain)
}

pub const two_somes: Str = "some poets teachers, some teachers judges"

// Its right option is "either I or II follows", which is the third of the five.
pub fn either_or(offered: Options = five(), key_option: Int = 3) -> Question {
  offering(
    asking_with_members(two_somes, "some poets judges, no judges poets"),
    offered,
    key_option,
  )
}

// Its right option is the third.
pub fn with_possibility(more: [Option] = []) -> Question {
  offered: List<Option> = [
    Option { follow: [1] },
    Option { either: [(3, 2)] },
    Option { follow: [1], either: [(2, 3)] },
    Option { none_of_these: true },
  ]
  conclusions = "maybe all judges poets, some poets judges, no poets judges"
  offering(
    asking_with_members("all poets teachers, some teachers judges", conclusions),
    offered + more,
    3,
  )
}

// ## Questions with odd names

// The question as JSON, with `name` in place of the group x.
pub fn naming(question: Question, name: Str) -> Text {
  json.encode(question).replace(`"x"`, json.quote(name))
}

// Two spellings of one group, which an early build took for two groups.
pub data TwoSpellings { x: Str, y: Str }

pub const civil_servants = TwoSpellings { x: "civil servants", y: "civil\u{a0}servants" }

// The question as JSON, with these spellings in place of the groups x and y.
pub fn spelling(question: Question, names: TwoSpellings) -> Text {
  naming(question, names.x).replace(`"y"`, json.quote(names.y))
}

// ## Answers

pub const certain = Answer { verdict: :certain }
pub const undecided = Answer { verdict: :undecided }

// Answers certain, with one step from that line to "some `subject` are `predicate`".
pub fn converting(line: Int, subject: Group, predicate: Group) -> Answer {
  statement = Statement { form: :some_are, subject, predicate }
  Answer { ..certain, steps: [Step { from: [line], statement }] }
}
