// Shorthand for statements, and a slow model of what they mean, which tries every possible world.
import ./names { Group }
import ./options { Option, Options }
import ./questions { Conclusion, Question }
import ./statements { Form, Statement, Verdict }

// Reads a statement such as "all a b" or "some_not a b".
pub fn said(text: Str) -> Statement {
  [word, subject, predicate] = text.words().list() else panic("a statement has three words")
  form: Form = match word {
    "all" => :all_are
    "no" => :none_are
    "some" => :some_are
    "some_not" => :some_are_not
    else => panic("that's not a form")
  }

  Statement { form, subject, predicate }
}

// Reads statements with commas between them.
pub fn all_said(text: Str) -> List<Statement> { text.split(',').map(part => said(part)) }

// Reads a conclusion such as "all a b", or a possibility such as "maybe all a b".
pub fn concluded(text: Str, key: Verdict = :undecided) -> Conclusion {
  words = text.trim()
  Conclusion {
    statement: said(words.trim_prefix("maybe ")),
    is_possibility: words.starts_with("maybe "),
    key,
  }
}

// The statements and the conclusions have commas between them, and each conclusion gets `key`.
pub fn asking(
  given: Str,
  conclusions: Str,
  key: Verdict = :undecided,
  groups_have_members: Bool = false,
) -> Question {
  Question {
    title: "Practice",
    groups_have_members,
    statements: all_said(given),
    conclusions: conclusions.split(',').map(part => concluded(part, key)),
  }
}

pub fn asking_with_members(given: Str, conclusions: Str, key: Verdict = :undecided) -> Question {
  asking(given, conclusions, key, groups_have_members: true)
}

// With three groups, generated statements often form chains, and there are only 256 worlds.
pub type Letter = a | b | c
pub data Small { form: Form, subject: Letter, predicate: Letter }
pub type Smalls = List<Small> where 1 <= it.size <= 5

pub fn Small.statement(self) -> Statement {
  Statement { form: @form, subject: @subject.name, predicate: @predicate.name }
}

// Each key is `undecided`, which may be wrong.
pub fn asking_about(given: Smalls, conclusions: [Small], groups_have_members: Bool) -> Question {
  Question {
    title: "Practice",
    groups_have_members,
    statements: given.map(small => small.statement()),
    conclusions: conclusions.map(small => Conclusion {
      statement: small.statement(),
      key: :undecided,
    }),
  }
}

// Most of these conclusions are about a and c, so that they often make pairs.
pub type Framing = forward | backward | about_b | possibility
pub data Close { form: Form, framing: Framing }

pub fn asking_close(given: Smalls, conclusions: [Close], groups_have_members: Bool) -> Question {
  Question {
    title: "Practice",
    groups_have_members,
    statements: given.map(small => small.statement()),
    conclusions: conclusions.map(close => Conclusion {
      statement: match close.framing {
        :forward | :possibility => Statement { form: close.form, subject: "a", predicate: "c" }
        :backward => Statement { form: close.form, subject: "c", predicate: "a" }
        :about_b => Statement { form: close.form, subject: "b", predicate: "c" }
      },
      is_possibility: close.framing == :possibility,
      key: :undecided,
    }),
  }
}

pub fn holds(statement: Statement, world: [List<Group>]) -> Bool {
  subjects = world.filter(one => one.has(statement.subject))
  both = subjects.count(one => one.has(statement.predicate))
  match statement.form {
    :all_are => both == subjects.size
    :none_are => both == 0
    :some_are => both > 0
    :some_are_not => both < subjects.size
  }
}

fn subsets<T: Copy>(items: [T]) -> List<List<T>> {
  var found: List<List<T>> = [[]]
  for item in items { found.append(found.map(subset => subset + [item])) }
  found
}

const small_worlds: List<List<List<Group>>> = subsets(subsets<Group>(["a", "b", "c"]))

pub fn worlds_of(premises: [Statement]) -> List<List<List<Group>>> {
  small_worlds.filter(world => premises.all(premise => holds(premise, world)))
}

// The question's groups have to be a, b and c.
pub fn worlds_allowed(question: Question) -> List<List<List<Group>>> {
  named = (question.statements + question.conclusions.map(each => each.statement)).flat_map(
    statement => [statement.subject, statement.predicate]
  )
  worlds_of(question.statements).filter(world => {
    not question.groups_have_members or named.all(group => world.any(one => one.has(group)))
  })
}

// Returns none if no world is as the question describes.
pub fn verdict_by_trying(question: Question, conclusion: Conclusion) -> Verdict? {
  possible = worlds_allowed(question)
  if possible.is_empty() { return none }
  true_in = possible.count(world => holds(conclusion.statement, world))
  if conclusion.is_possibility {
    return if true_in > 0 { :certain } else { :impossible }
  }

  if true_in == possible.size { :certain } else if true_in == 0 { :impossible } else { :undecided }
}

pub fn pairs_by_trying(question: Question) -> List<(Int, Int)> {
  possible = worlds_allowed(question)
  var open = List<(Int, Statement)>(), found = List<(Int, Int)>()
  for at, each in question.conclusions {
    if verdict_by_trying(question, each) == :undecided { open.push((at + 1, each.statement)) }
  }

  for (first, one) in open {
    for (second, other) in open {
      if first < second
          and Set.of([one.subject, one.predicate]) == Set.of([other.subject, other.predicate])
          and possible.all(world => holds(one, world) or holds(other, world)) {
        found.push((first, second))
      }
    }
  }

  found
}

// ## Options

// The options that papers give with two conclusions.
pub fn five() -> Options {
  [
    Option { follow: [1] },
    Option { follow: [2] },
    Option { either: [(1, 2)] },
    Option {},
    Option { follow: [1, 2] },
  ]
}

// Its conclusions have no keys.
pub fn offering(question: Question, offered: Options, key_option: Int) -> Question {
  conclusions = question.conclusions.map(each => Conclusion { ..each, key: none })
  Question { ..question, conclusions, options: offered, key_option }
}

pub fn certain_by_trying(question: Question) -> List<Int> {
  var found = List<Int>()
  for at, each in question.conclusions {
    if verdict_by_trying(question, each) == :certain { found.push(at + 1) }
  }

  found
}

pub fn sorted_pairs(option: Option) -> List<(Int, Int)> {
  option.either.map(((one, other)) => (min(one, other), max(one, other))).sorted()
}

// Returns the number of every option that's right.
pub fn right_by_trying(offered: [Option], question: Question) -> List<Int> {
  (certain, pairs) = (certain_by_trying(question), pairs_by_trying(question))
  var solving = List<Int>(), declining = List<Int>()
  for at, option in offered {
    if option.none_of_these {
      declining.push(at + 1)
    } else if option.follow.sorted() == certain and sorted_pairs(option) == pairs {
      solving.push(at + 1)
    }
  }

  if solving.is_empty() { declining } else { solving }
}

// How an option differs from the right one, in a question with four conclusions.
pub type Numeral = Int where 1 <= it <= 4
pub type Toggle = conclusion(Numeral) | pair(Numeral, Numeral)
pub type Toggles = List<Toggle> where it.size <= 5
pub type Tweak = exact | toggled(Toggles) | none_of_these

fn toggle<T: Equal + Copy>(edit items: List<T>, take item: T) {
  if items.find(item) is some(at) { _ = items.remove(at) } else { items.push(item) }
}

// Returns an option for each tweak that makes a new one, and last, one that's never right.
pub fn options_near(question: Question, tweaks: [Tweak; 3]) -> Options {
  (certain, pairs) = (certain_by_trying(question), pairs_by_trying(question))
  var offered = List<Option>()
  for tweak in tweaks {
    var follow = copy certain, either = copy pairs
    if tweak is :toggled(toggles) {
      for each in toggles {
        match each {
          :conclusion(number) => toggle<Int>(edit follow, number)
          :pair(one, other) => if one != other {
            toggle<(Int, Int)>(edit either, (min(one, other), max(one, other)))
          }
        }
      }
    }

    offered.push_unique(
      if tweak is :none_of_these {
        Option { none_of_these: true }
      } else {
        Option {
          follow: follow.sorted().reversed(),
          either: either.sorted().reversed().map(((one, other)) => (other, one)),
        }
      }
    )
  }

  offered
    + [Option { follow: [1, 2, 3, 4], either: [(1, 2), (1, 3), (1, 4), (2, 3), (2, 4), (3, 4)] }]
}
