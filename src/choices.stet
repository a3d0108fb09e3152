// Grades an attempt that chooses one of a question's options, and infers the mistakes behind it.
import error
import ./chains
import ./explanations
import ./feedback { Counted, Feedback, Graded, ShownMistake }
import ./grading
import ./mistakes { Mistake }
import ./options { Option }
import ./pairs
import ./questions { Question }
import ./statements { Verdict }

// What an option gets wrong about one conclusion. A pair's `other` conclusion is the later one.
type Fault = misjudged(given: Verdict) | missed_pair(other: Int) | false_pair(other: Int)

spec fn is_offered(question: Question, number: Int) -> Bool {
  question.options is some(offered) and 1 <= number <= offered.size
}

fn look_up(question: Question, number: Int) -> Option {
  // A refused attempt isn't recorded, so a refusal mustn't hint at the right option.
  claim never uses chains.search

  if question.options is some(offered) and 1 <= number <= offered.size {
    return offered[number - 1]
  }

  fail error.bad_request("The question has no such option.", code: "unknown_option")
}

spec fn misjudges(chosen: Option, number: Int, question: Question) -> Bool {
  chosen.follow.has(number) != options.is_certain(question, number)
}

// Whether it's wrong about the pair, and right about the later conclusion by itself.
spec fn mispairs(chosen: Option, number: Int, other: Int, question: Question) -> Bool {
  chosen.pairs_up(number, other) != pairs.is_pair(question, number, other)
    and not misjudges(chosen, other, question)
}

spec fn is_fault_of(fault: Fault?, chosen: Option, number: Int, question: Question) -> Bool {
  if chosen.none_of_these { return fault is none }
  if misjudges(chosen, number, question) {
    return fault == :misjudged(if chosen.follow.has(number) { :certain } else { :undecided })
  }

  match fault {
    none => every other in number + 1..=question.conclusions.size {
      not mispairs(chosen, number, other, question)
    }
    some(:missed_pair(other)) | some(:false_pair(other)) => {
      number < other <= question.conclusions.size
        and mispairs(chosen, number, other, question)
        and (fault is some(:missed_pair(_))) == pairs.is_pair(question, number, other)
        and every nearer in number + 1..other { not mispairs(chosen, number, nearer, question) }
    }
    some(:misjudged(_)) => false
  }
}

// Returns each conclusion's fault.
fn find_faults(question: Question, chosen: Option) -> List<Fault?> {
  claim result.size == question.conclusions.size
  claim every at, fault in result { is_fault_of(fault, chosen, at + 1, question) }

  solution = options.solve(question)
  List.filled_by(question.conclusions.size, at => find_fault(question, chosen, solution, at + 1))
}

// Pairs are taken in ascending order and blamed on their earlier conclusions. So when a pair's turn
// comes, its later conclusion has a mistake only if it was misjudged.
fn find_fault(question: Question, chosen: Option, solution: Option, number: Int) -> Fault? {
  proved require solution.solves(question)
  claim is_fault_of(result, chosen, number, question)

  if chosen.none_of_these { return none }
  if chosen.follow.has(number) != solution.follow.has(number) {
    return :misjudged(if chosen.follow.has(number) { :certain } else { :undecided })
  }

  for other in number + 1..question.conclusions.size + 1 {
    invariant every nearer in number + 1..other { not mispairs(chosen, number, nearer, question) }

    if chosen.follow.has(other) != solution.follow.has(other) { continue }
    match (chosen.pairs_up(number, other), solution.pairs_up(number, other)) {
      (false, true) => return :missed_pair(other)
      (true, false) => return :false_pair(other)
      else => {}
    }
  }

  none
}

fn mistake_for(question: Question, number: Int, fault: Fault) -> Counted? {
  claim if fault is :misjudged(given) {
    result
      == feedback.as_counted(grading.grade(question, question.conclusions[number - 1], given, []))
  } else {
    result is some(counted)
      and counted.is_inferred
      and counted.from_lines.is_empty()
      and counted.kind == if fault is :missed_pair(_) { :missed_either } else { :false_either }
  }

  conclusion = question.conclusions[number - 1]
  (kind, other) = match fault {
    :misjudged(given) => return feedback.as_counted(grading.grade(question, conclusion, given, []))
    :missed_pair(other) => (Mistake.missed_either, other)
    :false_pair(other) => (Mistake.false_either, other)
  }

  to_line = "either {conclusion.in_words()} or {question.conclusions[other - 1].in_words()}"
  Counted { kind, is_inferred: true, from_lines: [], to_line }
}

// The question's statements must agree, as those of a published one do.
pub fn grade(question: Question, number: Int) -> Graded {
  claim succeeds == is_offered(question, number)
  claim if succeeds { result.out_of == 1 }
  claim if succeeds and question.options is some(offered) {
    result.score == if options.is_right(offered, number, question) { 1 } else { 0 }
  }

  claim if succeeds and question.options is some(offered) {
    result.mistakes.size == question.conclusions.size
      and every at, fault in find_faults(question, offered[number - 1]) {
        if fault is some(found) {
          result.mistakes[at] == mistake_for(question, at + 1, found)
        } else {
          result.mistakes[at] is none
        }
      }
  }

  // Nobody is blamed for choosing the right option.
  claim if succeeds and result.score == 1 {
    every mistake in result.mistakes { mistake is none }
  }

  faults = find_faults(question, look_up(question, number))
  Graded {
    score: if options.right_option(question) == number { 1 } else { 0 },
    out_of: 1,
    mistakes: List.filled_by(faults.size, at => mistake_for(question, at + 1, try faults[at])),
  }
}

// `counted` has the mistakes that were stored with the attempt, by their conclusions' numbers.
pub fn give_feedback(
  question: Question,
  number: Int,
  counted: Map<Int, Counted>,
) -> List<Feedback> {
  claim succeeds == is_offered(question, number)
  claim if succeeds {
    result.size == question.conclusions.size and every at, given in result {
      given.repeats(counted.get(at + 1))
        and explanations.explain_conclusion(question, question.conclusions[at]) == given.explanation
    }
  }

  claim if succeeds and question.options is some(offered) {
    every at, fault in find_faults(question, offered[number - 1]) {
      if result[at].mistake is some(shown) {
        if shown.kind == :false_either and fault is some(:false_pair(other)) {
          shown.counterexample == explanations.break_both(
            question,
            question.conclusions[at],
            question.conclusions[other - 1],
          )
        } else {
          shown.counterexample is none
        }
      }
    }
  }

  faults = find_faults(question, look_up(question, number))
  List.filled_by(faults.size, at => Feedback {
    mistake: counted.get(at + 1)
      .map(stored => show_with_counterexample(stored, question, at + 1, faults[at])),
    explanation: explanations.explain_conclusion(question, question.conclusions[at])
      else panic("the statements agree"),
  })
}

// Which pair is at fault isn't stored, since that's a matter of logic and not of naming.
fn show_with_counterexample(
  counted: Counted,
  question: Question,
  number: Int,
  fault: Fault?,
) -> ShownMistake {
  var shown = feedback.show(counted, question, [])
  if counted.kind == :false_either and fault is some(:false_pair(other)) {
    shown.counterexample = explanations.break_both(
      question,
      question.conclusions[number - 1],
      question.conclusions[other - 1],
    )
  }

  shown
}
