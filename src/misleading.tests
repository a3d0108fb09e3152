import ./helpers { asking }
import ./statements { Statement }

// A question whose groups first appear in this order.
fn naming(groups: [Group]) -> Question {
  statements = groups.map(group => Statement { form: :all_are, subject: group, predicate: group })
  Question { ..asking("all a b", "all a b"), statements }
}

fn is_refused(name: Group) -> Bool { not name_problems(naming([name])).is_empty() }

test is_refused {
  "not teachers"             => true
  "NOT   Teachers"           => true
  "not\u{a0}teachers"        => true
  "n\u{ad}ot teachers"       => true
  "\u{200b} not teachers"    => true
  "not for profit firms"     => true
  "Not"                      => true
  "notaries"                 => false
  "not-for-profit firms"     => false
  "not\u{2011}for-profits"   => false
  "teachers not in the city" => false
  "knot makers"              => false
}

test "each negated name is listed once, as it first appears, even if only a conclusion has it" {
  var question = naming(["not b", "a", "Not a", "NOT  B"])
  question.conclusions[0].statement.predicate = "not c"
  expect name_problems(question).map(problem => problem.names) == [["not b"], ["Not a"], ["not c"]]
}

fn pair_in(first: Group, second: Group) -> Text {
  name_problems(naming([first, second])).flat_map(problem => problem.names).join("/")
}

test pair_in {
  "poets", "poet"                     => "poet/poets"
  "box", "BOXES"                      => "box/BOXES"
  "Cities", "city"                    => "city/Cities"
  "day", "days"                       => "day/days"
  "old poets", "old    poet"          => "old    poet/old poets"
  "poets", "po\u{ad}\u{ad}et\u{200b}" => "po\u{ad}\u{ad}et\u{200b}/poets"
  "caf\u{e9}", "cafe\u{301}s"         => "caf\u{e9}/cafe\u{301}s"
  "poet", "Poet"                      => ""
  "poet", "poetess"                   => ""
  "poet", "poet s"                    => ""
  "poet", "poet's"                    => ""
  "poet", "poeties"                   => ""
  "poet", "old poets"                 => ""
  "citys", "cities"                   => ""
  "man", "men"                        => ""
}

type Word = bus | buse | buses | city | citys | citie | cities | poets
data Typed { word: Word, has_not: Bool, is_capitals: Bool }
type TypedNames = List<Typed> where 1 <= it.size <= 10

// These are all the plurals among the words, written out.
const plurals: List<(Word, Word)> = [
  (:bus, :buses),
  (:buse, :buses),
  (:city, :citys),
  (:city, :cities),
  (:citie, :cities),
]

fn Typed.name(self) -> Group {
  plain = "{if @has_not { "not " } else { "" }}{@word.name}"
  if @is_capitals { plain.upper_ascii() } else { plain }
}

test "the negated names and then the similar pairs are each listed once, in order" (
  typed: TypedNames,
) {
  var firsts = List<Typed>()
  for one in typed {
    if not firsts.any(seen => seen.word == one.word and seen.has_not == one.has_not) {
      firsts.push(one)
    }
  }

  var pairs = List<(Int, Int)>()
  for short, one in firsts {
    for long, other in firsts {
      if one.has_not == other.has_not and plurals.has((one.word, other.word)) {
        pairs.push((short, long))
      }
    }
  }

  pairs.sort_by(((short, long)) => (min(short, long), max(short, long)))
  var expected = firsts
    .filter(one => one.has_not)
    .map(one => NameProblem { code: :negated_name, names: [one.name()] })
  for (short, long) in pairs {
    expected.push(NameProblem {
      code: :similar_names,
      names: [firsts[short].name(), firsts[long].name()],
    })
  }

  expect name_problems(naming(typed.map(one => one.name()))) == expected
}
