import ./helpers { asking }
import ./questions { Question }
import ./statements { Statement }

// Whether saving a question gives both names one spelling.
fn are_one_group(first: Group, second: Group) -> Bool {
  statement = Statement { form: :all_are, subject: first, predicate: second }
  [kept] = Question {
    ..asking("all a b", "all a b"),
    statements: [statement],
  }.respelled().statements else panic("a statement was added or lost")

  kept.subject == kept.predicate
}

test are_one_group {
  "civil servants", "CIVIL   Servants"       => true
  "civil servants", "civil\u{a0}servants"    => true
  "civil servants", "civil \u{3000}servants" => true
  "caf\u{e9}s", "CAFE\u{301}S"               => true
  "teachers", "teachers\u{200b}"             => true
  "teachers", "teach\u{ad}ers"               => true
  "शिक्षक", "शिक्\u{200d}षक"                   => true
  "non-poets", "non\u{2011}poets"            => true
  "women's teams", "women\u{2019}s teams"    => true
  "re-signers", "resigners"                  => false
  "caf\u{e9}s", "cafes"                      => false
  "poet", "poets"                            => false
  "poets", "non-poets"                       => false
  "civil servants", "servants civil"         => false
  "civil servants", "civil engineers"        => false
  "a head", "ahead"                          => false
  "grade 1", "grade 2"                       => false
  "c", "c++"                                 => false
  "कवि", "कवी"                               => false
}

type Word = art | artist | artists | tea
type Gap = space | two_spaces | no_break
data Typed { word: Word, is_capitals: Bool, gap_before: Gap }
type TypedName = List<Typed> where 1 <= it.size <= 3

fn type_out(name: TypedName) -> Group {
  var text = ""
  for at, typed in name {
    if at > 0 {
      text.add(match typed.gap_before {
        :space => " "
        :two_spaces => "  "
        :no_break => "\u{a0}"
      })
    }

    text.add(if typed.is_capitals { typed.word.name.upper_ascii() } else { copy typed.word.name })
  }

  text
}

test "two names are one group just when they have the same words" (
  first: TypedName,
  second: TypedName,
) {
  has_same_words = first.map(typed => typed.word) == second.map(typed => typed.word)
  expect are_one_group(type_out(first), type_out(second)) == has_same_words

  retyped: TypedName = first.map(typed => Typed { ..second[0], word: typed.word })
  expect are_one_group(type_out(first), type_out(retyped))
}

fn is_refused_anywhere(char: Char) -> Bool {
  char.is_unsafe_to_print() and char is not '\u{200e}' | '\u{200f}'
}

test "a name may have any character but those that are unsafe to print, and the two marks too" {
  set_time_limit(2m)
  for code in 0..=0x10ffff {
    char = Char.of(u32(code)) else continue
    expect (Group.of("a{char}b") is none) == is_refused_anywhere(char)
  }
}

table Piece | text: Str {
  letter    | "a"
  accent    | "\u{301}"
  long      | "abcdefghijklmnopqrstuvwxyzabc"
  space     | " "
  hidden    | "\u{200b}"
  override  | "\u{202e}"
}

type Marks = left_to_right | right_to_left | many

fn Marks.text(self) -> Text {
  match self {
    :left_to_right => "\u{200e}"
    :right_to_left => "\u{200f}"
    :many => "\u{200e}\u{200f}".repeat(40)
  }
}

test "direction marks change neither whether a name is taken, nor its group" (
  start: Marks,
  pieces: List<(Piece, Marks?)>,
) {
  var plain = "", pasted = start.text()
  for (piece, marks) in pieces.first_items(5) {
    plain.add(piece.text)
    pasted.add(piece.text + (marks?.text() else ""))
  }

  expect (Group.of(pasted) is none) == (Group.of(plain) is none)
  if Group.of(plain) is some(name) { expect are_one_group(name, pasted) }
}

test "no invisible character makes a second group, wherever it's put" {
  set_time_limit(2m)
  name: Group = "Cafe\u{301} कवि"
  bounds = unicode.property_ranges("Default_Ignorable_Code_Point") else panic("Unicode has it")
  for range in bounds.chunks(2) {
    for code in range[0]..=range[1] {
      invisible = Char.of(u32(code)) else panic("it's a character")
      if is_refused_anywhere(invisible) { continue }
      for at in unicode.char_indices(name).map(((at, _)) => at) + [name.size] {
        expect are_one_group(name, "{name[..at]}{invisible}{name[at..]}")
      }
    }
  }
}
