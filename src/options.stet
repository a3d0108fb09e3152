// The options of a question, such as "only I follows", and which of them is right.
import json { Json }
import ./marking
import ./meaning { is_right_for }
import ./pairs
import ./questions { Question, max_conclusions }

// Conclusions are numbered from 1.
pub type Numbers = List<Int>
  where it.all(number => 1 <= number <= max_conclusions), "has a number that's out of range",
    every at, number in it { not it[..at].has(number) }, "repeats a conclusion"

pub type Pairs = List<(Int, Int)>
  where it.all(pair => 1 <= pair.0 <= max_conclusions and 1 <= pair.1 <= max_conclusions),
    "has a number that's out of range",
    it.all(pair => pair.0 != pair.1), "pairs a conclusion with itself",
    every at, pair in it { not has_pair(it[..at], pair.0, pair.1) }, "repeats a pair"

fn has_pair(list: [(Int, Int)], first: Int, second: Int) -> Bool {
  list.has((first, second)) or list.has((second, first))
}

pub data Option { none_of_these: Bool = false, follow: Numbers = [], either: Pairs = [] }
  where not none_of_these or (follow.is_empty() and either.is_empty()),
    "can't be none_of_these and list conclusions too"

pub Option is Json { omits_defaults = true }

pub type Options = List<Option>
  where 2 <= it.size <= 6, "must have 2 to 6 options",
    every at, option in it { not it[..at].any(earlier => earlier.says_the_same(option)) },
    "has two options that say the same"

pub fn Option.pairs_up(self, first: Int, second: Int) -> Bool { has_pair(@either, first, second) }

pub fn Option.goes_past(self, last: Int) -> Bool {
  @follow.any(number => number > last) or @either.any(pair => pair.0 > last or pair.1 > last)
}

fn Option.says_the_same(self, other: Option) -> Bool {
  @none_of_these == other.none_of_these
    and @follow.all(number => other.follow.has(number))
    and other.follow.all(number => @follow.has(number))
    and @either.all(pair => other.pairs_up(pair.0, pair.1))
    and other.either.all(pair => @pairs_up(pair.0, pair.1))
}

pub spec fn is_certain(question: Question, number: Int) -> Bool {
  question.conclusions.get(number - 1) is some(conclusion)
    and is_right_for(:certain, question.premises(), conclusion)
}

// Whether it lists just the certain conclusions, and just the pairs.
pub spec fn Option.solves(self, question: Question) -> Bool {
  not @none_of_these
    and (every number: Int { @follow.has(number) == is_certain(question, number) })
    and every first: Int {
      every second: Int {
        (@either.has((first, second)) or @either.has((second, first)))
          == pairs.is_pair(question, first, second)
      }
    }
}

pub spec fn is_right(offered: [Option], number: Int, question: Question) -> Bool {
  offered.get(number - 1) is some(option)
    and if option.none_of_these {
      every other in offered { not other.solves(question) }
    } else {
      option.solves(question)
    }
}

// Returns the option that solves the question, whether or not the question offers it.
pub fn solve(question: Question) -> Option {
  claim result.solves(question)

  premises = question.premises()
  var follow = List<Int>()
  for at, conclusion in question.conclusions {
    if marking.verdict_for(premises, conclusion) == :certain { follow.push(at + 1) }
  }

  Option { follow, either: pairs.find(question) }
}

proof fn same_as_solution(option: Option, solution: Option, question: Question) {
  require solution.solves(question)
  claim option.says_the_same(solution) == option.solves(question)
}

// Returns its number. No two options say the same, so at most one is right.
pub fn find_right(offered: Options, question: Question) -> Int? {
  claim every number: Int { is_right(offered, number, question) == (result == number) }

  solution = solve(question)
  prove every option in offered { option.says_the_same(solution) == option.solves(question) } by {
    same_as_solution(option, solution, question)
  }

  at = offered.find_where(option => option.says_the_same(solution))
    else offered.find_where(option => option.none_of_these)
  at.map(found => found + 1)
}

// Works it out from the statements, and not from the key.
pub fn right_option(question: Question) -> Int? { find_right(try question.options, question) }

const numerals: [Str; max_conclusions] = [
  "I", "II", "III", "IV", "V", "VI", "VII", "VIII", "IX", "X",
]

// Words the option as a paper would, for a question with that many conclusions.
pub fn Option.in_words(self, conclusions: Int) -> Text {
  if @none_of_these { return "none of these" }
  var parts: List<Text> = @follow.sorted().map(number => copy numerals[number - 1])
  ordered = @either.map(((one, other)) => (min(one, other), max(one, other)))
  for (first, second) in ordered.sorted() {
    parts.push("either {numerals[first - 1]} or {numerals[second - 1]}")
  }

  if parts.is_empty() {
    return match conclusions {
      1 => "I does not follow"
      2 => "neither I nor II follows"
      else => "none follows"
    }
  }

  if @either.is_empty() and @follow.size == conclusions {
    return match conclusions {
      1 => "I follows"
      2 => "both I and II follow"
      else => "all follow"
    }
  }

  only = if @follow.is_empty() { "" } else { "only " }
  last = parts.size - 1
  if last == 0 {
    "{only}{parts[0]} follows"
  } else {
    "{only}{parts[..last].join(", ")} and {parts[last]} follow"
  }
}
