// Checks a tutor's question: that its names don't mislead, that its statements agree, and that its
// answer key is right.
import json { Json }
import ./explanations { Explanation }
import ./marking
import ./meaning { are_contradictory, is_right_for }
import ./misleading { NameProblem }
import ./questions { Question }
import ./statements { Group, Verdict }

pub data CheckedKey is Json { key: Verdict, is_key_right: Bool, explanation: Explanation }

// If there's a contradiction then no conclusion has a verdict, and `conclusions` is empty.
pub data Review is Json {
  name_problems: List<NameProblem>,
  contradiction: List<Text>?,
  conclusions: List<CheckedKey>,
}

pub fn review(question: Question) -> Review {
  claim (result.contradiction is not none) == are_contradictory(question.premises())
  claim if result.contradiction is none {
    result.conclusions.size == question.conclusions.size
      and every at, each in question.conclusions {
        result.conclusions[at].is_key_right == is_right_for(each.key, question.premises(), each)
      }
  }

  claim result.name_problems.is_empty()
    == not (misleading.has_negated_name(question) or misleading.has_similar_names(question))

  // The tutor is shown the evidence for each conclusion, beside its own key.
  claim result.contradiction == explanations.contradiction(question)
  claim every at, checked in result.conclusions {
    question.conclusions.get(at) is some(each)
      and checked.key == each.key
      and explanations.explain_conclusion(question, each) == checked.explanation
  }

  name_problems = misleading.name_problems(question)
  if explanations.contradiction(question) is some(proof) {
    return Review { name_problems, contradiction: proof, conclusions: [] }
  }

  conclusions = question.conclusions.map(conclusion => {
    explanation =
      explanations.explain_conclusion(question, conclusion) else panic("the statements agree")
    CheckedKey {
      key: conclusion.key,
      is_key_right: conclusion.key == explanation.verdict,
      explanation,
    }
  })

  Review { name_problems, contradiction: none, conclusions }
}

pub spec fn is_fit_to_publish(question: Question) -> Bool {
  question.has_one_spelling_each()
    and not misleading.has_negated_name(question)
    and not misleading.has_similar_names(question)
    and not are_contradictory(question.premises())
    and every each in question.conclusions { is_right_for(each.key, question.premises(), each) }
}

// Conclusions are numbered from 1.
pub type Flaw =
  | two_spellings
  | negated_names(List<Group>)
  | similar_names(List<(Group, Group)>)
  | contradictory
  | wrong_key(conclusion: Int)

pub fn find_flaw(question: Question) -> Flaw? {
  claim (result is none) == is_fit_to_publish(question)

  // Saving a question respells it, but an earlier build may have matched fewer names.
  if question.spells_a_group_twice() { return :two_spellings }
  negated = misleading.negated_names(question)
  if not negated.is_empty() { return :negated_names(negated) }
  similar = misleading.similar_names(question)
  if not similar.is_empty() { return :similar_names(similar) }

  premises = question.premises()
  for at, conclusion in question.conclusions {
    verdict = marking.verdict_for(premises, conclusion) else return :contradictory
    if verdict != conclusion.key { return :wrong_key(at + 1) }
  }

  none
}
