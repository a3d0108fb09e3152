import ./helpers { Small, Smalls, all_said, asking, concluded, holds, said, worlds_of }

fn inferring(from: Str, to: Str) -> Inference { Inference { from: all_said(from), to: said(to) } }

fn slip_in(given: Str, conclusion: Str, verdict: Verdict, steps: [Inference] = []) -> Slip? {
  grade(asking(given, conclusion), concluded(conclusion), verdict, steps).slip
}

fn inferred(mistake: Mistake, from: Str, to: Str) -> Slip {
  Slip { mistake, inference: inferring(from, to), step: none }
}

test "a mistake is inferred from a wrong verdict" {
  given = "all a b, all b c, all x y"
  expect slip_in(given, "all a c", :certain) is none
  expect slip_in(given, "all c b", :certain) == inferred(:reversed_all, "all b c", "all c b")
  expect slip_in(given, "no a b", :impossible) == inferred(:assumed_members, "all a b", "some a b")
  expect slip_in(given, "all a y", :certain) == inferred(:unsupported, given, "all a y")
  expect slip_in(given, "all a y", :impossible)
    == inferred(:unproved_as_false, given, "some_not a y")
  expect slip_in(given, "all a c", :impossible)
    == inferred(:opposite, "all a b, all b c", "some_not a c")
  expect slip_in(given, "some_not a c", :undecided)
    == inferred(:missed_chain, "all a b, all b c", "all a c")
}

test "assuming members is blamed on the statement that the conclusion was drawn from" {
  other = each("no judges poets", "all poets singers", "all singers poets")
  expect slip_in("{other}, all poets teachers", "some poets teachers", :certain)
    == inferred(:assumed_members, "all poets teachers", "some poets teachers")
}

test "assuming members quotes the whole chain that needs them" {
  expect slip_in("all x a, all a b, all x y, no b c", "some_not a c", :certain)
    == inferred(:assumed_members, "all a b, no b c", "some_not a c")
}

test "overlooking that groups have members is told from missing a chain" {
  question = asking("all a b, all x y", "some b a", groups_have_members: true)
  expect grade(question, concluded("some b a"), :undecided, []).slip
    == inferred(:overlooked_members, "all a b", "some b a")
}

test "the first unsound step is blamed, even if the verdict is right" {
  steps = [
    inferring("all a b, all b c", "all a c"),
    inferring("all a c", "all c a"),
    inferring("all a b", "no a b"),
  ]
  expect grade(asking("all a b, all b c", "all a c"), concluded("all a c"), :certain, steps)
    == Grade {
      is_correct: true,
      slip: Slip { mistake: :reversed_all, inference: inferring("all a c", "all c a"), step: 2 },
    }
}

test "a true step that cites too little is told from a false one" {
  steps = [inferring("all a b", "all a c")]
  expect slip_in("all a b, all b c", "all a c", :certain, steps)?.mistake == :wrong_lines
  expect slip_in("all a b, all c b", "all a c", :certain, steps)?.mistake == :unsupported
}

test "any wrong verdict on a certain possibility is a missed one, unless a step is at fault" {
  (statement, given) = (each("all a b", "all b a"), each(Verdict.undecided, :impossible))
  expect slip_in("all a b", "maybe {statement}", :certain) is none
  expect slip_in("all a b", "maybe {statement}", given) == Slip {
    mistake: :missed_possibility,
    inference: Inference { from: [], to: said(statement) },
    step: none,
  }

  expect slip_in("all a b", "maybe {statement}", given, [inferring("all a b", "all b a")])?.mistake
    == :reversed_all
}

test "an impossible possibility is graded as its plain statement is" {
  given = each(Verdict.all)
  expect slip_in("all a b, no b c", "maybe some a c", given)
    == slip_in("all a b, no b c", "some a c", given)
}

test "grading agrees with trying every world" (
  smalls: Smalls,
  small: Small,
  given: Verdict,
  groups_have_members: Bool,
) {
  statements = smalls.map(each => each.statement())
  question = Question {
    ..asking("all a b", "all b c", groups_have_members: groups_have_members),
    statements,
  }

  conclusion = small.statement()
  possible = worlds_of(question.premises())
  if possible.is_empty() { return }
  true_in = possible.count(world => holds(conclusion, world))
  right: Verdict = if true_in == possible.size {
    :certain
  } else if true_in == 0 {
    :impossible
  } else {
    :undecided
  }

  asked = Conclusion { statement: conclusion, key: right }
  bare = grade(question, asked, given, [])
  expect bare.is_correct == (given == right) and (bare.slip is none) == bare.is_correct
  if bare.slip is some(slip) { expect slip.inference.from.all(line => statements.has(line)) }

  step = Inference { from: [statements[0]], to: conclusion }
  is_valid = worlds_of(step.from + question.assumptions()).all(world => holds(conclusion, world))
  expect (grade(question, asked, right, [step]).slip is none) == is_valid
}
