// Puts a marking's evidence as a candidate reads it: a proof in sentences, or a list of
// individuals.
import json { Json }
import ./chains { Contradiction }
import ./marking
import ./meaning { World, are_contradictory, can_both_be_false, is_right, is_right_for, is_true }
import ./names { Group }
import ./questions { Conclusion, Question }
import ./statements { Statement, Verdict }
import ./wording

pub data Imaginary is Json { member_of: List<Group>, not_member_of: List<Group> }

// A certain conclusion has a proof, and an impossible one a proof and a counterexample. An
// undecided one has a counterexample, and an example in which it's true. A certain possibility has
// just an example.
pub data Explanation is Json {
  statement: Text,
  verdict: Verdict,
  proof: List<Text>? = none,
  counterexample: List<Imaginary>? = none,
  example: List<Imaginary>? = none,
}

// Whether the individuals are as the question describes, and the conclusion is as true as `truth`.
pub spec fn shows(
  individuals: [Imaginary],
  question: Question,
  conclusion: Statement,
  truth: Bool,
) -> Bool {
  world = individuals.map(one => one.member_of)
  question.allows(world) and is_true(conclusion, world) == truth
}

// Returns none if the question's statements contradict each other.
pub fn explain(question: Question, conclusion: Statement) -> Explanation? {
  claim if result is some(given) {
    is_right(given.verdict, question.premises(), conclusion)
      and (given.proof is none) == (given.verdict == :undecided)
      and (given.counterexample is none) == (given.verdict == :certain)
      and (given.example is none) == (given.verdict != :undecided)
  } else {
    are_contradictory(question.premises())
  }

  claim if result is some(given) and given.counterexample is some(individuals) {
    shows(individuals, question, conclusion, false)
  }

  claim if result is some(given) and given.example is some(individuals) {
    shows(individuals, question, conclusion, true)
  }

  claim if result is some(given) { given.statement == wording.words(conclusion) }
  claim if result is some(given) and given.proof is some(lines) {
    if given.verdict == :certain {
      wording.proves(lines, question, conclusion)
    } else {
      wording.disproves(lines, question, conclusion)
    }
  }

  statement = conclusion.in_words()
  match try marking.mark(question.premises(), conclusion) {
    :certain(found) => {
      denial = conclusion.denial()
      var proof: List<Text> = ["Suppose, to the contrary, that {denial.in_words()}."]
      proof.append(narrate(found, question, [denial]))
      proof.push("That can't be, so {statement}.")
      Explanation { statement, verdict: :certain, proof }
    }
    :impossible(found, against) => {
      var proof: List<Text> = ["Suppose that {statement}."]
      proof.append(narrate(found, question, [conclusion]))
      proof.push("That can't be, so it's false that {statement}.")
      Explanation {
        statement,
        verdict: :impossible,
        proof,
        counterexample: describe(against, question),
      }
    }
    :undecided(example, against) => Explanation {
      statement,
      verdict: :undecided,
      counterexample: describe(against, question),
      example: describe(example, question),
    }
  }
}

// Like `explain`, for a conclusion that may be a possibility.
pub fn explain_conclusion(question: Question, conclusion: Conclusion) -> Explanation? {
  claim if result is some(given) {
    is_right_for(given.verdict, question.premises(), conclusion)
      and given.statement == wording.conclusion_words(conclusion)
  } else {
    are_contradictory(question.premises())
  }

  claim if result is some(given) {
    if conclusion.is_possibility and given.verdict == :certain {
      given.proof is none
        and given.counterexample is none
        and given.example is some(individuals)
        and shows(individuals, question, conclusion.statement, true)
    } else {
      explain(question, conclusion.statement) is some(plain)
        and given == Explanation { ..plain, statement: given.statement }
    }
  }

  statement = conclusion.in_words()
  if conclusion.is_possibility
      and marking.find_world(question.premises() + [conclusion.statement]) is some(world) {
    return Explanation { statement, verdict: :certain, example: describe(world, question) }
  }

  plain = try explain(question, conclusion.statement)
  Explanation { ..plain, statement }
}

// Returns a proof that two statements can't both be false, or none if they can.
pub fn prove_either(question: Question, one: Statement, other: Statement) -> List<Text>? {
  claim (result is none) == can_both_be_false(question.premises(), one, other)
  claim if result is some(lines) { wording.proves_either(lines, question, one, other) }

  denials = [one.denial(), other.denial()]
  :contradictory(found) = chains.search(question.premises() + denials) else return none
  var proof: List<Text> = [
    "Suppose, to the contrary, that {denials[0].in_words()} and {denials[1].in_words()}.",
  ]
  proof.append(narrate(found, question, denials))
  proof.push("That can't be, so either {one.in_words()} or {other.in_words()}.")
  proof
}

// Returns a counterexample to both conclusions, if there is one. A certain possibility has none,
// even where its statement is false.
pub fn break_both(question: Question, one: Conclusion, other: Conclusion) -> List<Imaginary>? {
  claim (result is not none)
    == (can_both_be_false(question.premises(), one.statement, other.statement)
      and not is_right_for(:certain, question.premises(), one)
      and not is_right_for(:certain, question.premises(), other))
  claim if result is some(individuals) {
    shows(individuals, question, one.statement, false)
      and shows(individuals, question, other.statement, false)
  }

  premises = question.premises()
  if marking.verdict_for(premises, one) == :certain
      or marking.verdict_for(premises, other) == :certain {
    return none
  }

  describe(
    try marking.find_world(premises + [one.statement.denial(), other.statement.denial()]),
    question,
  )
}

// Returns a proof that the question's statements contradict each other, if they do.
pub fn contradiction(question: Question) -> List<Text>? {
  claim (result is not none) == are_contradictory(question.premises())
  claim if result is some(lines) { wording.proves_contradictory(lines, question) }

  :contradictory(found) = chains.search(question.premises()) else return none
  var proof = narrate(found, question, [])
  proof.push("That can't be, so the statements contradict each other.")
  proof
}

fn describe(world: World, question: Question) -> List<Imaginary> {
  claim result.map(one => one.member_of) == world
  claim every one in result {
    every group: Group {
      one.not_member_of.has(group) == (question.names(group) and not one.member_of.has(group))
    }
  }

  groups = question.groups()
  world.map(one => Imaginary {
    member_of: one,
    not_member_of: groups.filter(group => not one.has(group)),
  })
}

fn narrate(found: Contradiction, question: Question, supposed: [Statement]) -> List<Text> {
  proved require wording.is_chain_from(found, question, supposed)
  claim wording.tells(result, found, question, supposed)

  var lines: List<Text> = [introduce(found.start, question, supposed)]
  lines.append(found.links.map(link => go_along(link, question, supposed)))
  lines.push(clash(found.end, question, supposed))
  lines
}

fn introduce(start: Statement, question: Question, supposed: [Statement]) -> Text {
  proved require start.is_particular() and (question.premises().has(start) or supposed.has(start))
  claim wording.introduces(result, start, question, supposed)

  match cite(start, question, supposed) {
    some(cited) if start.form == :some_are => "Since {cited}, someone is among the {start.subject} and the {start.predicate}. Call them Asha."
    some(cited) => "Since {cited}, someone is among the {start.subject} but not the {start.predicate}. Call them Asha."
    none => "Every group has members, so someone is among the {start.subject}. Call them Asha."
  }
}

fn go_along(link: Statement, question: Question, supposed: [Statement]) -> Text {
  claim wording.goes_along(result, link, question, supposed)

  cited = cite(link, question, supposed) else panic("an all statement is stated or supposed")
  "Asha is among the {link.subject}, and {cited}, so Asha is among the {link.predicate}."
}

fn clash(end: Statement, question: Question, supposed: [Statement]) -> Text {
  proved require end.form is :none_are | :some_are_not
  claim wording.clashes(result, end, question, supposed)

  if end.form == :none_are {
    cited = cite(end, question, supposed) else panic("a no statement is stated or supposed")
    "So Asha is among both the {end.subject} and the {end.predicate}, yet {cited}."
  } else {
    "So Asha both is and isn't among the {end.predicate}."
  }
}

// Quotes a premise with its source. Returns none for the assumption that a group has members.
fn cite(premise: Statement, question: Question, supposed: [Statement]) -> Text? {
  if question.statements.find(premise) is some(at) {
    return "{premise.in_words()} (statement {at + 1})"
  }

  if supposed.has(premise) { "{premise.in_words()} (as supposed)" } else { none }
}
