import json
import ./helpers {
  Close, Smalls, Tweak, asking_close, asking_with_members, certain_by_trying, five, holds, offering,
  options_near, pairs_by_trying, right_by_trying, sorted_pairs, verdict_by_trying, worlds_allowed,
}
import ./names { Group }
import ./questions { Conclusion }

fn shown_for(question: Question, number: Int) -> List<ShownMistake?> {
  var counted = Map<Int, Counted>()
  for at, mistake in grade(question, number).mistakes { counted[at + 1] = mistake else continue }
  give_feedback(question, number, counted).map(given => copy given.mistake)
}

fn choosing(given: Str, conclusions: Str, chosen: Str) -> Question {
  offering(
    asking_with_members(given, conclusions),
    [json.decode<Option>(chosen), Option { none_of_these: true }],
    1,
  )
}

// A dash is a conclusion without a mistake.
fn kinds_for(conclusions: Str, chosen: Str) -> Text {
  shown_for(choosing("all a b", conclusions, chosen), 1)
    .map(shown => if shown is some(mistake) { copy mistake.kind.name } else { "-" })
    .join(" ")
}

// Its pairs are [1, 3], [2, 4] and [3, 4].
const square: Str = "no a c, all a c, some a c, some_not a c"

test kinds_for {
  square, `{"either": [[4, 3], [1, 3], [2, 4]]}` => "- - - -"
  square, `{}`                                   => "missed_either missed_either missed_either -"
  square, `{"either": [[1, 2], [3, 4]]}`         => "false_either missed_either - -"
  square, `{"follow": [3], "either": [[1, 4]]}`  => "false_either missed_either unsupported -"
  "some b a, all b a", `{"follow": [2]}`         => "overlooked_members reversed_all"
  "no a b, maybe no a b", `{"follow": [1, 2]}`   => "opposite opposite"
  "no a b, maybe no a b", `{}`                   => "- -"
}

test "a false pair with a certain possibility has no counterexample, though its statement could be false" {
  question = choosing("all a b", "maybe all a c, no a c", `{"follow": [1], "either": [[1, 2]]}`)
  [some(mistake), none] = shown_for(question, 1) else panic("the first is blamed")
  expect mistake.kind == :false_either and mistake.counterexample is none
  expect mistake.to == "either all a being c is a possibility or no a are c"
}

test "an option that the question lacks is refused" {
  question = asking_with_members("all a b", "some a c, no a c")
  number = each(Int.min_value(), 0, 6, Int.max_value())
  expect grade(offering(question, five(), 3), number) fails error.Error { status: 400, .. }
  expect grade(question, 1) fails error.Error { status: 400, .. }
}

// ## A slow model, which takes the rules one after the other

fn is_broken(conclusion: Conclusion, question: Question, world: [List<Group>]) -> Bool {
  if conclusion.is_possibility {
    verdict_by_trying(question, conclusion) == :impossible
  } else {
    not holds(conclusion.statement, world)
  }
}

// With each mistake about a pair comes that pair's later conclusion.
fn mistakes_by_the_rules(question: Question, chosen: Option) -> List<(Counted, Conclusion?)?> {
  var found = List.filled<(Counted, Conclusion?)?>(question.conclusions.size, none)
  if chosen.none_of_these { return found }
  (certain, real, listed) =
    (certain_by_trying(question), pairs_by_trying(question), sorted_pairs(chosen))
  for at, conclusion in question.conclusions {
    if chosen.follow.has(at + 1) == certain.has(at + 1) { continue }
    given: Verdict = if certain.has(at + 1) { :undecided } else { :certain }
    mistake = feedback.as_counted(grading.grade(question, conclusion, given, []))
    found[at] = (mistake else panic("that verdict is wrong"), none)
  }

  for (first, second) in (real + copy listed).sorted() {
    if real.has((first, second)) and listed.has((first, second)) { continue }
    if found[first - 1] is not none or found[second - 1] is not none { continue }
    (one, other) = (question.conclusions[first - 1], question.conclusions[second - 1])
    kind: Mistake = if real.has((first, second)) { :missed_either } else { :false_either }
    to_line = "either {one.in_words()} or {other.in_words()}"
    found[first - 1] = (Counted { kind, is_inferred: true, from_lines: [], to_line }, other)
  }

  found
}

test "an option gets the score, mistakes and counterexamples that trying every world gives" (
  smalls: Smalls,
  conclusions: [Close; 4],
  groups_have_members: Bool,
  tweaks: [Tweak; 3],
) {
  plain = asking_close(smalls, conclusions, groups_have_members)
  possible = worlds_allowed(plain)
  if possible.is_empty() { return }
  offered = options_near(plain, tweaks)
  question = offering(plain, offered, 1)
  for at, chosen in offered {
    expected = mistakes_by_the_rules(question, chosen)
    expect grade(question, at + 1) == Graded {
      score: right_by_trying(offered, question).count(right => right == at + 1),
      out_of: 1,
      mistakes: expected.map(each => each.map(mistake => copy mistake.0)),
    }

    for place, shown in shown_for(question, at + 1) {
      some((Counted { kind: :false_either, .. }, some(other))) = expected[place] else {
        expect shown?.counterexample is none
        continue
      }

      both = [question.conclusions[place], other]
      if shown?.counterexample is some(individuals) {
        world = individuals.map(one => one.member_of)
        expect question.premises().all(premise => holds(premise, world))
        expect both.all(each => is_broken(each, question, world))
      } else {
        expect not possible.any(world => both.all(each => is_broken(each, question, world)))
      }
    }
  }
}
