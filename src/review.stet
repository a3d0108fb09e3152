// Checks a tutor's question: that its names don't mislead, that its statements agree, and that its
// answer key is right.
import json { Json }
import ./chains
import ./explanations { Explanation }
import ./marking
import ./meaning { are_contradictory, is_right_for }
import ./misleading { NameProblem }
import ./names { Group }
import ./options
import ./pairs { ProvedPair }
import ./questions { Question }
import ./statements { Verdict }

// A conclusion without a key has just its explanation.
pub data CheckedKey is Json { key: Verdict?, is_key_right: Bool?, explanation: Explanation }

// If there's a contradiction then no conclusion has a verdict, and `conclusions` is empty.
// Otherwise a question with options has its `pairs`, and any `right_option`.
pub data Review is Json {
  name_problems: List<NameProblem>,
  contradiction: List<Text>?,
  conclusions: List<CheckedKey>,
  right_option: Int? = none,
  pairs: List<ProvedPair>? = none,
}

pub fn review(question: Question) -> Review {
  claim (result.contradiction is not none) == are_contradictory(question.premises())
  claim if result.contradiction is none {
    result.conclusions.size == question.conclusions.size
      and every at, each in question.conclusions {
        if each.key is some(key) {
          result.conclusions[at].is_key_right == is_right_for(key, question.premises(), each)
        } else {
          result.conclusions[at].is_key_right is none
        }
      }
  }

  claim if result.contradiction is none and question.options is some(offered) {
    result.pairs == pairs.with_proofs(question) and every number: Int {
      options.is_right(offered, number, question) == (result.right_option == number)
    }
  } else {
    result.pairs is none and result.right_option is none
  }

  claim result.name_problems.is_empty()
    == not (misleading.has_negated_name(question) or misleading.has_similar_names(question))

  // The tutor is shown the evidence for each conclusion, beside its own key.
  claim result.contradiction == explanations.contradiction(question)
  claim every at, checked in result.conclusions {
    question.conclusions.get(at) is some(each)
      and checked.key == each.key
      and explanations.explain_conclusion(question, each) == checked.explanation
  }

  name_problems = misleading.name_problems(question)
  if explanations.contradiction(question) is some(proof) {
    return Review { name_problems, contradiction: proof, conclusions: [] }
  }

  conclusions = question.conclusions.map(conclusion => {
    explanation =
      explanations.explain_conclusion(question, conclusion) else panic("the statements agree")
    CheckedKey {
      key: conclusion.key,
      is_key_right: conclusion.key.map(key => key == explanation.verdict),
      explanation,
    }
  })

  plain = Review { name_problems, contradiction: none, conclusions }
  offered = question.options else return plain
  Review {
    ..plain,
    right_option: options.find_right(offered, question),
    pairs: pairs.with_proofs(question),
  }
}

pub spec fn is_fit_to_publish(question: Question) -> Bool {
  question.has_one_spelling_each()
    and not misleading.has_negated_name(question)
    and not misleading.has_similar_names(question)
    and not are_contradictory(question.premises())
    and has_right_key_option(question)
    and every each in question.conclusions {
      if each.key is some(key) {
        is_right_for(key, question.premises(), each)
      } else {
        question.options is not none
      }
    }
}

// Whether exactly one option is right and that's the key, if there are options at all.
spec fn has_right_key_option(question: Question) -> Bool {
  offered = question.options else return question.key_option is none
  question.key_option is some(key) and every number: Int {
    options.is_right(offered, number, question) == (number == key)
  }
}

// Conclusions are numbered from 1.
pub type Flaw =
  | two_spellings
  | negated_names(List<Group>)
  | similar_names(List<(Group, Group)>)
  | contradictory
  | no_right_option
  | wrong_key(conclusion: Int)
  | wrong_key_option

pub fn find_flaw(question: Question) -> Flaw? {
  claim (result is none) == is_fit_to_publish(question)

  // Saving a question respells it, but an earlier build may have matched fewer names.
  if question.spells_a_group_twice() { return :two_spellings }
  negated = misleading.negated_names(question)
  if not negated.is_empty() { return :negated_names(negated) }
  similar = misleading.similar_names(question)
  if not similar.is_empty() { return :similar_names(similar) }

  premises = question.premises()
  if chains.search(premises) is :contradictory(_) { return :contradictory }
  var right_option: Int? = none
  if question.options is some(offered) {
    prove if question.key_option is some(key) and has_right_key_option(question) {
      options.is_right(offered, key, question)
    }

    right_option = options.find_right(offered, question) else return :no_right_option
  }

  for at, conclusion in question.conclusions {
    if conclusion.key is none and question.options is not none { continue }
    if marking.verdict_for(premises, conclusion) != conclusion.key { return :wrong_key(at + 1) }
  }

  if question.key_option != right_option { :wrong_key_option } else { none }
}
