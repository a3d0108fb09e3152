// Grades an answer, and finds where its reasoning first went wrong.
import ./answers { Inference }
import ./marking
import ./meaning { are_among, can_be_false, can_be_true, is_right, is_right_for }
import ./mistakes { Mistake }
import ./questions { Conclusion, Question }
import ./statements { Statement, Verdict }
import ./wording

// `inference` is the one that was wrongly made, or for a missed chain, the one that wasn't made.
// For a missed possibility, it leads from no lines to the statement that can be true. `step` counts
// from 1. It's none if the slip was inferred from the verdict.
pub data Slip { mistake: Mistake, inference: Inference, step: Int? }

pub fn Slip.to_line(self) -> Text {
  claim if @mistake == :missed_possibility {
    result == wording.possibility_words(@inference.to)
  } else {
    result == wording.words(@inference.to)
  }

  to = @inference.to
  if @mistake == :missed_possibility { to.as_possibility() } else { to.in_words() }
}

pub data Grade { is_correct: Bool, slip: Slip? }

// A step is sound if it's true wherever the lines that it cites are, with what the question
// assumes.
spec fn is_sound(step: Inference, assumed: [Statement]) -> Bool {
  not can_be_false(step.from + assumed, step.to)
}

// Whether `shown` is fairly blamed on someone who made the inference `made`: it has their
// conclusion and some of their lines, it isn't sound, and the mistake's advice is true of it.
spec fn is_fault_in(
  made: Inference,
  mistake: Mistake,
  shown: Inference,
  question: Question,
) -> Bool {
  shown.to == made.to
    and are_among(shown.from, made.from)
    and not is_sound(shown, question.assumptions())
    and match mistake {
      :unsupported | :unproved_as_false => shown.from == made.from
      :wrong_lines => shown.from == made.from and not can_be_false(question.premises(), shown.to)
      :opposite => not can_be_true(shown.from + question.assumptions(), shown.to)
      :assumed_members => mistakes.lacks_only_members(shown.from + question.assumptions(), shown.to)
      else => mistakes.is_misreading_of(mistake, shown.from)
    }
}

// Whether `shown` is a sound way from the statements to the conclusion or its denial.
spec fn is_missed_way(
  conclusion: Statement,
  mistake: Mistake,
  shown: Inference,
  question: Question,
) -> Bool {
  (shown.to == conclusion or shown.to == conclusion.denial())
    and are_among(shown.from, question.statements)
    and match mistake {
      :missed_chain => not can_be_false(shown.from, shown.to)
      :overlooked_members =>
        is_sound(shown, question.assumptions()) and can_be_false(question.statements, shown.to)
      else => false
    }
}

spec fn accounts_for(
  given: Verdict,
  conclusion: Statement,
  mistake: Mistake,
  shown: Inference,
  question: Question,
) -> Bool {
  from = question.statements
  match given {
    :certain => is_fault_in(Inference { from, to: conclusion }, mistake, shown, question)
    :impossible =>
      is_fault_in(Inference { from, to: conclusion.denial() }, mistake, shown, question)
    :undecided => is_missed_way(conclusion, mistake, shown, question)
  }
}

// Returns its index.
pub fn find_unsound_step(question: Question, steps: [Inference]) -> Int? {
  claim if result is some(at) {
    0 <= at < steps.size
      and not is_sound(steps[at], question.assumptions())
      and every step in steps[..at] { is_sound(step, question.assumptions()) }
  } else {
    every step in steps { is_sound(step, question.assumptions()) }
  }

  assumed = question.assumptions()
  steps.find_where(step => not marking.follows(step.from + copy assumed, step.to))
}

// The question's statements must agree, as those of a published one do.
pub fn grade(
  question: Question,
  conclusion: Conclusion,
  given: Verdict,
  steps: [Inference],
) -> Grade {
  claim result.is_correct == is_right_for(given, question.premises(), conclusion)
  claim (result.slip is none)
    == (result.is_correct and every step in steps { is_sound(step, question.assumptions()) })
  claim if result.slip is some(slip) {
    if slip.step is some(number) {
      1 <= number <= steps.size
        and not is_sound(steps[number - 1], question.assumptions())
        and every step in steps[..number - 1] { is_sound(step, question.assumptions()) }
    } else {
      every step in steps { is_sound(step, question.assumptions()) }
    }
  }

  // What the candidate is shown, and the tutor's report counts, is their own step or verdict.
  claim if result.slip is some(slip) {
    if slip.step is some(number) {
      steps.get(number - 1) is some(step)
        and is_fault_in(step, slip.mistake, slip.inference, question)
    } else if conclusion.is_possibility and can_be_true(question.premises(), conclusion.statement) {
      slip.mistake == :missed_possibility
        and slip.inference.from.is_empty()
        and slip.inference.to == conclusion.statement
    } else {
      accounts_for(given, conclusion.statement, slip.mistake, slip.inference, question)
    }
  }

  // A sound inference is only ever shown as one that the candidate missed.
  claim if result.slip is some(slip) and slip.mistake != :missed_possibility {
    is_sound(slip.inference, question.assumptions())
      == (slip.mistake is :missed_chain | :overlooked_members)
  }

  right = marking.verdict_for(question.premises(), conclusion) else panic("the statements agree")
  is_correct = given == right
  if find_unsound_step(question, steps) is some(at) {
    (mistake, inference) = diagnose(question, steps[at])
    return Grade { is_correct, slip: Slip { mistake, inference, step: at + 1 } }
  }

  if is_correct { return Grade { is_correct, slip: none } }
  (mistake, inference) = if conclusion.is_possibility and right == :certain {
    (Mistake.missed_possibility, Inference { from: [], to: conclusion.statement })
  } else {
    diagnose_verdict(question, conclusion.statement, given, right)
  }

  Grade { is_correct, slip: Slip { mistake, inference, step: none } }
}

// Names what's wrong with an unsound inference, and narrows it to the lines at fault.
fn diagnose(question: Question, unsound: Inference) -> (Mistake, Inference) {
  proved require not is_sound(unsound, question.assumptions())
  claim is_fault_in(unsound, result.0, result.1, question)

  Inference { from, to } = unsound
  assumed = question.assumptions()
  if mistakes.find_misreading(from, assumed, to) is some(misreading) {
    return (misreading.mistake, Inference { from: misreading.from, to })
  }

  if marking.follows(question.premises(), to) { return (:wrong_lines, unsound) }
  if marking.follows(from + assumed, to.denial()) {
    return (:opposite, Inference { from: marking.grounds(from, assumed, to.denial()), to })
  }

  (:unsupported, unsound)
}

// A wrong verdict is taken as one inference from all of the statements, or as the lack of one.
fn diagnose_verdict(
  question: Question,
  conclusion: Statement,
  given: Verdict,
  right: Verdict,
) -> (Mistake, Inference) {
  proved require is_right(right, question.premises(), conclusion) and given != right
  claim accounts_for(given, conclusion, result.0, result.1, question)

  from = question.statements
  match given {
    :certain => diagnose(question, Inference { from, to: conclusion })
    :impossible => {
      (mistake, inference) = diagnose(question, Inference { from, to: conclusion.denial() })
      (if mistake == :unsupported { :unproved_as_false } else { mistake }, inference)
    }
    :undecided => {
      to = if right == :certain { conclusion } else { conclusion.denial() }
      if marking.follows(from, to) {
        return (:missed_chain, Inference { from: marking.grounds(from, [], to), to })
      }

      (
        :overlooked_members,
        Inference { from: marking.grounds(from, question.assumptions(), to), to },
      )
    }
  }
}
