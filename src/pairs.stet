// Finds the pairs of conclusions of which a paper says that "either I or II follows".
import json { Json }
import ./explanations
import ./marking
import ./meaning { can_both_be_false, is_right_for }
import ./questions { Question }
import ./statements { Statement }
import ./wording

pub data ProvedPair is Json { conclusions: (Int, Int), proof: List<Text> }

// Conclusions are numbered from 1.
pub spec fn is_pair(question: Question, first: Int, second: Int) -> Bool {
  question.conclusions.get(first - 1) is some(one)
    and question.conclusions.get(second - 1) is some(other)
    and is_right_for(:undecided, question.premises(), one)
    and is_right_for(:undecided, question.premises(), other)
    and ((one.statement.subject, one.statement.predicate)
        == (other.statement.subject, other.statement.predicate)
      or (one.statement.subject, one.statement.predicate)
        == (other.statement.predicate, other.statement.subject))
    and not can_both_be_false(question.premises(), one.statement, other.statement)
}

fn name_the_same_groups(one: Statement, other: Statement) -> Bool {
  (one.subject == other.subject and one.predicate == other.predicate)
    or (one.subject == other.predicate and one.predicate == other.subject)
}

// Each pair has its earlier conclusion first, and they're in ascending order.
pub fn find(question: Question) -> List<(Int, Int)> {
  claim every first: Int {
    every second: Int {
      result.has((first, second)) == (first < second and is_pair(question, first, second))
    }
  }

  (premises, conclusions) = (question.premises(), question.conclusions)
  is_open = conclusions.map(each => marking.verdict_for(premises, each) == :undecided)
  var found = List<(Int, Int)>()
  for first in 0..conclusions.size {
    invariant every a: Int {
      every b: Int {
        found.has((a, b)) == (a <= first and a < b and is_pair(question, a, b))
      }
    }

    for second in first + 1..conclusions.size {
      invariant every a: Int {
        every b: Int {
          found.has((a, b))
            == ((a <= first or (a == first + 1 and b <= second))
              and a < b
              and is_pair(question, a, b))
        }
      }

      (one, other) = (conclusions[first].statement, conclusions[second].statement)
      if is_open[first]
          and is_open[second]
          and name_the_same_groups(one, other)
          and marking.either_follows(premises, one, other) {
        found.push((first + 1, second + 1))
      }
    }
  }

  found
}

pub fn with_proofs(question: Question) -> List<ProvedPair> {
  claim result.map(each => each.conclusions) == find(question)
  claim every each in result {
    question.conclusions.get(each.conclusions.0 - 1) is some(one)
      and question.conclusions.get(each.conclusions.1 - 1) is some(other)
      and wording.proves_either(each.proof, question, one.statement, other.statement)
  }

  find(question).map(((first, second)) => ProvedPair {
    conclusions: (first, second),
    proof: explanations.prove_either(
      question,
      question.conclusions[first - 1].statement,
      question.conclusions[second - 1].statement,
    ) else panic("a pair can't both be false"),
  })
}
