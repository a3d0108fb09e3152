import ./helpers { Small, Smalls, asking, said }

fn explained(given: Str, conclusion: Str, groups_have_members: Bool = false) -> Explanation {
  explain(asking(given, conclusion, groups_have_members: groups_have_members), said(conclusion))
    else panic("contradictory")
}

test "a certain conclusion gets a proof that cites each statement" {
  expect explained("all teachers readers, all poets teachers", "all poets readers").proof == some([
    "Suppose, to the contrary, that some poets are not readers.",
    "Since some poets are not readers (as supposed), someone is among the poets but not the readers. Call them Asha.",
    "Asha is among the poets, and all poets are teachers (statement 2), so Asha is among the teachers.",
    "Asha is among the teachers, and all teachers are readers (statement 1), so Asha is among the readers.",
    "So Asha both is and isn't among the readers.",
    "That can't be, so all poets are readers.",
  ])
}

test "a proof says when it needs a group to have members" {
  expect explained("all poets teachers", "some teachers poets", groups_have_members: true).proof
    == some([
      "Suppose, to the contrary, that no teachers are poets.",
      "Every group has members, so someone is among the poets. Call them Asha.",
      "Asha is among the poets, and all poets are teachers (statement 1), so Asha is among the teachers.",
      "So Asha is among both the teachers and the poets, yet no teachers are poets (as supposed).",
      "That can't be, so some teachers are poets.",
    ])
}

test "an impossible conclusion gets a proof and a counterexample" {
  expect explained("no poets judges, some poets poets", "some judges poets") == Explanation {
    statement: "some judges are poets",
    verdict: :impossible,
    proof: some([
      "Suppose that some judges are poets.",
      "Since some judges are poets (as supposed), someone is among the judges and the poets. Call them Asha.",
      "So Asha is among both the poets and the judges, yet no poets are judges (statement 1).",
      "That can't be, so it's false that some judges are poets.",
    ]),
    counterexample: some([Imaginary { member_of: ["poets"], not_member_of: ["judges"] }]),
  }
}

test "an undecided conclusion gets a counterexample and an example" {
  both = Imaginary { member_of: ["poets", "teachers"], not_member_of: [] }
  given = explained("all poets teachers", "all teachers poets", groups_have_members: true)
  expect given.example == some([both])
  expect given.counterexample
    == some([both, Imaginary { member_of: ["teachers"], not_member_of: ["poets"] }])
}

test "statements can contradict each other only because groups have members" {
  expect contradiction(asking("all a b, no a b", "all a b")) is none
  expect contradiction(asking("all a b, no a b", "all a b", groups_have_members: true)) == some([
    "Every group has members, so someone is among the a. Call them Asha.",
    "Asha is among the a, and all a are b (statement 1), so Asha is among the b.",
    "So Asha is among both the a and the b, yet no a are b (statement 2).",
    "That can't be, so the statements contradict each other.",
  ])
}

test "the words of a proof never reverse an all statement" (
  smalls: Smalls,
  small: Small,
  groups_have_members: Bool,
) {
  statements = smalls.map(each => each.statement())
  question = Question {
    ..asking("all a b", "all a b", groups_have_members: groups_have_members),
    statements,
  }

  conclusion = small.statement()
  proof = explain(question, conclusion)?.proof else return
  (_, introduced) = proof[1].cut_text("someone is among")
  (memberships, _) = (introduced else panic("nobody is introduced")).cut_text("but not")
  var known = memberships.words().map(word => word.trim_suffix("."))
  for line in proof.filter(line => line.starts_with("Asha")) {
    words = line.words().map(word => word.trim_suffix(",").trim_suffix("."))
    (from, to) = (words[4], words[words.size - 1])
    link = said("all {from} {to}")
    expect known.has(from)
    if statements.find(link) is some(at) {
      expect line.contains("all {from} are {to} (statement {at + 1})")
    } else {
      expect line.contains("all {from} are {to} (as supposed)")
        and proof[0].ends_with("all {from} are {to}.")
    }

    known.push(to)
  }
}
