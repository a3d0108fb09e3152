import ./helpers {
  Small, Smalls, asking, asking_about, concluded, holds, said, verdict_by_trying, worlds_allowed,
  worlds_of,
}

fn explained(given: Str, conclusion: Str, groups_have_members: Bool = false) -> Explanation {
  explain(asking(given, conclusion, groups_have_members: groups_have_members), said(conclusion))
    else panic("contradictory")
}

test "a certain conclusion gets a proof that cites each statement" {
  expect explained("all teachers readers, all poets teachers", "all poets readers").proof == some([
    "Suppose, to the contrary, that some poets are not readers.",
    "Since some poets are not readers (as supposed), someone is among the poets but not the readers. Call them Asha.",
    "Asha is among the poets, and all poets are teachers (statement 2), so Asha is among the teachers.",
    "Asha is among the teachers, and all teachers are readers (statement 1), so Asha is among the readers.",
    "So Asha both is and isn't among the readers.",
    "That can't be, so all poets are readers.",
  ])
}

test "a proof says when it needs a group to have members" {
  expect explained("all poets teachers", "some teachers poets", groups_have_members: true).proof
    == some([
      "Suppose, to the contrary, that no teachers are poets.",
      "Every group has members, so someone is among the poets. Call them Asha.",
      "Asha is among the poets, and all poets are teachers (statement 1), so Asha is among the teachers.",
      "So Asha is among both the teachers and the poets, yet no teachers are poets (as supposed).",
      "That can't be, so some teachers are poets.",
    ])
}

test "an impossible conclusion gets a proof and a counterexample" {
  expect explained("no poets judges, some poets poets", "some judges poets") == Explanation {
    statement: "some judges are poets",
    verdict: :impossible,
    proof: some([
      "Suppose that some judges are poets.",
      "Since some judges are poets (as supposed), someone is among the judges and the poets. Call them Asha.",
      "So Asha is among both the poets and the judges, yet no poets are judges (statement 1).",
      "That can't be, so it's false that some judges are poets.",
    ]),
    counterexample: some([Imaginary { member_of: ["poets"], not_member_of: ["judges"] }]),
  }
}

test "an undecided conclusion gets a counterexample and an example" {
  both = Imaginary { member_of: ["poets", "teachers"], not_member_of: [] }
  given = explained("all poets teachers", "all teachers poets", groups_have_members: true)
  expect given.example == some([both])
  expect given.counterexample
    == some([both, Imaginary { member_of: ["teachers"], not_member_of: ["poets"] }])
}

fn words_of(conclusion: Str) -> Text { concluded(conclusion).in_words() }

test words_of {
  "maybe all poets judges"      => "all poets being judges is a possibility"
  "maybe no poets judges"       => "no poets being judges is a possibility"
  "maybe some poets judges"     => "some poets being judges is a possibility"
  "maybe some_not poets judges" => "some poets not being judges is a possibility"
}

test "a possibility has just an example if some world allows it, and else its statement's evidence" (
  smalls: Smalls,
  small: Small,
  groups_have_members: Bool,
) {
  question = asking_about(smalls, [small], groups_have_members)
  possibility = Conclusion { ..question.conclusions[0], is_possibility: true }
  found = explain_conclusion(question, possibility)
  expect found?.verdict == verdict_by_trying(question, possibility)
  given = found else return
  expect given.statement == possibility.in_words()
  if given.verdict == :impossible {
    expect explain(question, small.statement())
      == Explanation { ..given, statement: small.statement().in_words() }
    return
  }

  world = (given.example else panic("it has no example")).map(one => one.member_of)
  expect given.proof is none and given.counterexample is none
  expect (question.premises() + [small.statement()]).all(each => holds(each, world))
}

test "statements can contradict each other only because groups have members" {
  expect contradiction(asking("all a b, no a b", "all a b")) is none
  expect contradiction(asking("all a b, no a b", "all a b", groups_have_members: true)) == some([
    "Every group has members, so someone is among the a. Call them Asha.",
    "Asha is among the a, and all a are b (statement 1), so Asha is among the b.",
    "So Asha is among both the a and the b, yet no a are b (statement 2).",
    "That can't be, so the statements contradict each other.",
  ])
}

test "the words of a proof never reverse an all statement" (
  smalls: Smalls,
  small: Small,
  groups_have_members: Bool,
) {
  statements = smalls.map(each => each.statement())
  question = Question {
    ..asking("all a b", "all a b", groups_have_members: groups_have_members),
    statements,
  }

  conclusion = small.statement()
  proof = explain(question, conclusion)?.proof else return
  (_, introduced) = proof[1].cut_text("someone is among")
  (memberships, _) = (introduced else panic("nobody is introduced")).cut_text("but not")
  var known = memberships.words().map(word => word.trim_suffix("."))
  for line in proof.filter(line => line.starts_with("Asha")) {
    words = line.words().map(word => word.trim_suffix(",").trim_suffix("."))
    (from, to) = (words[4], words[words.size - 1])
    link = said("all {from} {to}")
    expect known.has(from)
    if statements.find(link) is some(at) {
      expect line.contains("all {from} are {to} (statement {at + 1})")
    } else {
      expect line.contains("all {from} are {to} (as supposed)")
        and proof[0].ends_with("all {from} are {to}.")
    }

    known.push(to)
  }
}

// ## A candidate who checks each sentence, and knows nothing of the chain behind it

data Reader {
  question: Question,
  supposed: List<Statement> = [],
  inside: List<Text> = [],
  outside: List<Text> = [],
}

const punctuation = ascii_set(",.()")

fn bare_words(sentence: Str) -> List<Text> {
  sentence.words().map(word => word.trim_chars(punctuation))
}

fn read_statement(words: [Text]) -> Statement {
  match words {
    ["some", subject, "are", "not", predicate] => said("some_not {subject} {predicate}")
    [form, subject, "are", predicate] => said("{form} {subject} {predicate}")
    else => panic("that's not a statement")
  }
}

// Reads a statement and its source, and looks it up there.
fn Reader.look_up(self, words: [Text]) -> Statement {
  quoted = read_statement(words[..words.size - 2])
  match words.last_items(2) {
    ["statement", number] => expect @question.statements[(number.to_int() else 0) - 1] == quoted
    source => expect source == ["as", "supposed"] and @supposed.has(quoted)
  }

  quoted
}

fn Reader.meet(edit self, sentence: Str) {
  (reason, rest) = sentence.cut_text("someone is among")
  why = bare_words(reason)
  match bare_words(rest else panic("nobody is introduced")) {
    ["the", group, "Call", "them", "Asha"] => {
      expect reason == "Every group has members, so " and @question.groups_have_members
      @inside = [group]
    }
    ["the", one, "and", "the", other, "Call", "them", "Asha"] => {
      expect @look_up(why[1..]) == said("some {one} {other}")
      @inside = [one, other]
    }
    ["the", one, "but", "not", "the", other, "Call", "them", "Asha"] => {
      expect @look_up(why[1..]) == said("some_not {one} {other}")
      (@inside, @outside) = ([one], [other])
    }
    else => panic("that introduces nobody")
  }
}

fn Reader.reach_a_clash(edit self, sentences: [Text]) {
  @meet(sentences[0])
  for sentence in sentences[1..sentences.size - 1] {
    words = bare_words(sentence)
    (from, to) = (words[4], words[words.size - 1])
    expect @inside.has(from) and @look_up(words[6..words.size - 6]) == said("all {from} {to}")
    expect not @inside.has(to)  // A proof has no needless step.
    @inside.push(to)
  }

  last = bare_words(sentences[sentences.size - 1])
  match last {
    ["So", "Asha", "both", "is", "and", "isn't", "among", "the", group] =>
      expect @inside.has(group) and @outside.has(group)
    ["So", "Asha", "is", "among", "both", "the", one, "and", "the", other, "yet", ..] =>
      expect @inside.has(one)
        and @inside.has(other)
        and @look_up(last[11..]) == said("no {one} {other}")
    else => panic("that's not a clash")
  }
}

fn statement_after(opening: Str, sentence: Str) -> Statement {
  read_statement(bare_words(sentence.strip_prefix(opening) else panic("it begins another way")))
}

test "a reader who checks every sentence of a proof is convinced" (
  smalls: Smalls,
  small: Small,
  groups_have_members: Bool,
) {
  conclusion = small.statement()
  question = asking_about(smalls, [small], groups_have_members)
  var reader = Reader { question }
  if contradiction(question) is some(proof) {
    reader.reach_a_clash(proof[..proof.size - 1])
    expect proof.last() == "That can't be, so the statements contradict each other."
    return
  }

  given = explain(question, conclusion) else panic("the statements agree")
  proof = given.proof else return
  is_certain = given.verdict == :certain
  supposed = statement_after(
    if is_certain { "Suppose, to the contrary, that" } else { "Suppose that" },
    proof[0],
  )
  reader.supposed = [supposed]
  reader.reach_a_clash(proof[1..proof.size - 1])

  // What was supposed is now known to be false, and the last line may say no more than that.
  closing = if is_certain { "That can't be, so" } else { "That can't be, so it's false that" }
  expect statement_after(closing, proof[proof.size - 1]) == conclusion
  expect worlds_of([])
    .all(world => (holds(conclusion, world) != holds(supposed, world)) == is_certain)
}

test "a reader who checks every sentence is convinced that two statements can't both be false" (
  smalls: Smalls,
  first: Small,
  second: Small,
  groups_have_members: Bool,
) {
  question = asking_about(smalls, [first, second], groups_have_members)
  (one, other) = (first.statement(), second.statement())
  found = prove_either(question, one, other)
  expect (found is none)
    == worlds_allowed(question).any(world => not holds(one, world) and not holds(other, world))
  proof = found else return
  [opening, rest] = proof[0].split_text(" and ") else panic("two things are supposed")
  supposed = [statement_after("Suppose, to the contrary, that", opening), statement_after("", rest)]
  var reader = Reader { question, supposed }
  reader.reach_a_clash(proof[1..proof.size - 1])
  expect proof.last() == "That can't be, so either {one.in_words()} or {other.in_words()}."
  expect worlds_of([]).all(world => {
    holds(one, world) != holds(supposed[0], world)
      and holds(other, world) != holds(supposed[1], world)
  })
}
