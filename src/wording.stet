// What a proof has to say, sentence by sentence, to be a true telling of its chain. Only claims use
// these. They repeat the words of src/explanations.stet on purpose, so change both together.
import ./chains { Contradiction }
import ./questions { Conclusion, Question }
import ./statements { Statement }

pub spec fn words(statement: Statement) -> [u8] {
  (quantity, verb) = match statement.form {
    :all_are => ("all", "are")
    :none_are => ("no", "are")
    :some_are => ("some", "are")
    :some_are_not => ("some", "are not")
  }

  "{quantity} {statement.subject} {verb} {statement.predicate}".bytes
}

pub spec fn possibility_words(statement: Statement) -> [u8] {
  (quantity, verb) = match statement.form {
    :all_are => ("all", "being")
    :none_are => ("no", "being")
    :some_are => ("some", "being")
    :some_are_not => ("some", "not being")
  }

  "{quantity} {statement.subject} {verb} {statement.predicate} is a possibility".bytes
}

pub spec fn conclusion_words(conclusion: Conclusion) -> [u8] {
  if conclusion.is_possibility {
    possibility_words(conclusion.statement)
  } else {
    words(conclusion.statement)
  }
}

spec fn can_be_cited(premise: Statement, question: Question, supposed: [Statement]) -> Bool {
  question.statements.has(premise) or supposed.has(premise)
}

spec fn citation(premise: Statement, question: Question) -> [u8] {
  match question.statements.find(premise) {
    some(at) => words(premise) + " (statement {at + 1})"
    none => words(premise) + " (as supposed)"
  }
}

// Asha is someone whom `start` promises.
pub spec fn introduces(
  line: [u8],
  start: Statement,
  question: Question,
  supposed: [Statement],
) -> Bool {
  if not can_be_cited(start, question, supposed) {
    return question.assumes(start)
      and line
        == "Every group has members, so someone is among the {start.subject}. Call them Asha."
  }

  opening = "Since ".bytes + citation(start, question) + ", someone is among the {start.subject}"
  match start.form {
    :some_are => line == opening + " and the {start.predicate}. Call them Asha."
    :some_are_not => line == opening + " but not the {start.predicate}. Call them Asha."
    :all_are | :none_are => false
  }
}

// Asha goes from the link's subject to its predicate, and never the other way.
pub spec fn goes_along(
  line: [u8],
  link: Statement,
  question: Question,
  supposed: [Statement],
) -> Bool {
  known = "Asha is among the {link.subject}, and ".bytes
  can_be_cited(link, question, supposed)
    and line == known + citation(link, question) + ", so Asha is among the {link.predicate}."
}

pub spec fn clashes(line: [u8], end: Statement, question: Question, supposed: [Statement]) -> Bool {
  match end.form {
    :none_are => {
      known = "So Asha is among both the {end.subject} and the {end.predicate}, yet ".bytes
      can_be_cited(end, question, supposed) and line == known + citation(end, question) + "."
    }
    :some_are_not => line == "So Asha both is and isn't among the {end.predicate}."
    :all_are | :some_are => false
  }
}

pub spec fn tells(
  lines: [Text],
  found: Contradiction,
  question: Question,
  supposed: [Statement],
) -> Bool {
  lines.size == found.links.size + 2
    and introduces(lines[0], found.start, question, supposed)
    and (every at, link in found.links { goes_along(lines[at + 1], link, question, supposed) })
    and clashes(lines[lines.size - 1], found.end, question, supposed)
}

// Whether the lines tell of a valid chain from the question's premises and what's supposed.
pub spec fn refutes(lines: [Text], question: Question, supposed: [Statement]) -> Bool {
  any found: Contradiction {
    is_chain_from(found, question, supposed) and tells(lines, found, question, supposed)
  }
}

pub spec fn is_chain_from(found: Contradiction, question: Question, supposed: [Statement]) -> Bool {
  chains.is_valid(found, question.premises() + supposed)
}

pub spec fn proves(proof: [Text], question: Question, conclusion: Statement) -> Bool {
  proof.size >= 2
    and proof[0] == "Suppose, to the contrary, that ".bytes + words(conclusion.denial()) + "."
    and refutes(proof[1..proof.size - 1], question, [conclusion.denial()])
    and proof[proof.size - 1] == "That can't be, so ".bytes + words(conclusion) + "."
}

pub spec fn disproves(proof: [Text], question: Question, conclusion: Statement) -> Bool {
  proof.size >= 2
    and proof[0] == "Suppose that ".bytes + words(conclusion) + "."
    and refutes(proof[1..proof.size - 1], question, [conclusion])
    and proof[proof.size - 1]
      == "That can't be, so it's false that ".bytes + words(conclusion) + "."
}

pub spec fn proves_either(
  proof: [Text],
  question: Question,
  one: Statement,
  other: Statement,
) -> Bool {
  proof.size >= 2
    and proof[0]
      == "Suppose, to the contrary, that ".bytes
        + words(one.denial())
        + " and "
        + words(other.denial())
        + "."
    and refutes(proof[1..proof.size - 1], question, [one.denial(), other.denial()])
    and proof[proof.size - 1]
      == "That can't be, so either ".bytes + words(one) + " or " + words(other) + "."
}

pub spec fn proves_contradictory(proof: [Text], question: Question) -> Bool {
  proof.size >= 1
    and refutes(proof[..proof.size - 1], question, [])
    and proof[proof.size - 1] == "That can't be, so the statements contradict each other."
}
