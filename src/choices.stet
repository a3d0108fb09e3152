// Grades an attempt that chooses one of a question's options, and infers the mistakes behind it.
import error
import ./chains
import ./explanations
import ./feedback { Counted, Feedback, ShownMistake }
import ./grading
import ./mistakes { Mistake }
import ./options { Option }
import ./pairs
import ./questions { Question }
import ./statements { Verdict }

// `mistakes` has a place for each conclusion.
pub data Graded { score: Int, mistakes: List<Counted?> }

// What an option gets wrong about one conclusion. A pair's `other` conclusion is the later one.
type Fault = misjudged(given: Verdict) | missed_pair(other: Int) | false_pair(other: Int)

spec fn is_offered(question: Question, number: Int) -> Bool {
  question.options is some(offered) and 1 <= number <= offered.size
}

fn look_up(question: Question, number: Int) -> Option {
  // A refused attempt isn't recorded, so a refusal mustn't hint at the right option.
  claim never uses chains.search

  if question.options is some(offered) and 1 <= number <= offered.size {
    return offered[number - 1]
  }

  fail error.bad_request("The question has no such option.", code: "unknown_option")
}

// Returns each conclusion's fault.
fn find_faults(question: Question, chosen: Option) -> List<Fault?> {
  solution = options.solve(question)
  last = question.conclusions.size
  List.filled_by(last, at => find_fault(chosen, solution, at + 1, last))
}

// Pairs are taken in ascending order and blamed on their earlier conclusions. So when a pair's turn
// comes, its later conclusion has a mistake only if it was misjudged.
fn find_fault(chosen: Option, solution: Option, number: Int, last: Int) -> Fault? {
  if chosen.none_of_these { return none }
  if chosen.follow.has(number) != solution.follow.has(number) {
    return :misjudged(if chosen.follow.has(number) { :certain } else { :undecided })
  }

  for other in number + 1..last + 1 {
    if chosen.follow.has(other) != solution.follow.has(other) { continue }
    match (chosen.pairs_up(number, other), solution.pairs_up(number, other)) {
      (false, true) => return :missed_pair(other)
      (true, false) => return :false_pair(other)
      else => {}
    }
  }

  none
}

fn as_counted(question: Question, number: Int, fault: Fault) -> Counted? {
  conclusion = question.conclusions[number - 1]
  (kind, other) = match fault {
    :misjudged(given) => return feedback.as_counted(grading.grade(question, conclusion, given, []))
    :missed_pair(other) => (Mistake.missed_either, other)
    :false_pair(other) => (Mistake.false_either, other)
  }

  to_line = "either {conclusion.in_words()} or {question.conclusions[other - 1].in_words()}"
  Counted { kind, is_inferred: true, from_lines: [], to_line }
}

// The question's statements must agree, as those of a published one do.
pub fn grade(question: Question, number: Int) -> Graded {
  claim succeeds == is_offered(question, number)

  faults = find_faults(question, look_up(question, number))
  Graded {
    score: if options.right_option(question) == number { 1 } else { 0 },
    mistakes: List.filled_by(faults.size, at => as_counted(question, at + 1, try faults[at])),
  }
}

// `counted` has the mistakes that were stored with the attempt, by their conclusions' numbers.
pub fn give_feedback(
  question: Question,
  number: Int,
  counted: Map<Int, Counted>,
) -> List<Feedback> {
  claim succeeds == is_offered(question, number)

  faults = find_faults(question, look_up(question, number))
  List.filled_by(faults.size, at => Feedback {
    mistake: counted.get(at + 1).map(stored => show(stored, question, at + 1, faults[at])),
    explanation: explanations.explain_conclusion(question, question.conclusions[at])
      else panic("the statements agree"),
  })
}

// Which pair is at fault isn't stored, since that's a matter of logic and not of naming.
fn show(counted: Counted, question: Question, number: Int, fault: Fault?) -> ShownMistake {
  var shown = feedback.show(counted, question, [])
  if counted.kind == :false_either and fault is some(:false_pair(other)) {
    shown.counterexample = explanations.break_both(
      question,
      question.conclusions[number - 1],
      question.conclusions[other - 1],
    )
  }

  shown
}
