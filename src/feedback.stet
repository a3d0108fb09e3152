// What's stored of a graded attempt, and what its candidate is told about each conclusion.
//
// `Mistake` is only a kind of mistake, with its advice. A mistake that a candidate made has these
// shapes, from when it's found to when it's shown:
// 1. In an answer, src/grading.stet finds a `Slip`, which is the inference at fault and its kind.
//    To choose the kind, it asks src/mistakes.stet for a `Misreading`, which is a false belief that
//    would make that inference hold.
// 2. In a chosen option, src/choices.stet finds a `Fault`. That's either a wrong verdict, which
//    gets the `Slip` that an answer would, or a missed or false pair.
// 3. Either of those is put into words as a `Counted`, and stored with the attempt.
// 4. Whenever the attempt is read, that becomes a `ShownMistake`, which adds advice and evidence.
import json { Json }
import sql { Row }
import ./answers { Answer, Inference }
import ./explanations { Explanation, Imaginary }
import ./grading { Grade, Slip }
import ./meaning { is_right_for }
import ./mistakes { Mistake }
import ./questions { Conclusion, Question }
import ./statements { Statement }
import ./wording

// A mistake as it's stored, which is what the reports count and what its candidate is shown.
pub data Counted is Row { kind: Mistake, is_inferred: Bool, from_lines: List<Text>, to_line: Text }

// A graded attempt, whether it sent answers or chose an option. `mistakes` has a place for each
// conclusion.
pub data Graded { score: Int, out_of: Int, mistakes: List<Counted?> }

pub fn as_counted(grade: Grade) -> Counted? {
  slip = try grade.slip
  Counted {
    kind: slip.mistake,
    is_inferred: slip.step is none,
    from_lines: slip.inference.from.map(line => line.in_words()),
    to_line: slip.to_line(),
  }
}

// If the mistake is in one of the candidate's own steps, `step` says which, and `explanation` is
// about what that step says. Otherwise the mistake is inferred from the verdict or the option. A
// false pair has a `counterexample` that breaks both of its conclusions, if one exists.
pub data ShownMistake is Json {
  kind: Mistake,
  is_inferred: Bool,
  step: Int?,
  from: List<Text>,
  to: Text,
  advice: Text,
  explanation: Explanation?,
  counterexample: List<Imaginary>? = none,
}

// If the candidate chose an option, then a conclusion has no `answer` or `is_correct` of its own.
pub data Feedback is Json {
  answer: Answer? = none,
  is_correct: Bool? = none,
  mistake: ShownMistake?,
  explanation: Explanation,
}

spec fn ShownMistake.shows(self, slip: Slip, question: Question) -> Bool {
  @kind == slip.mistake
    and @advice == slip.mistake.advice
    and @step == slip.step
    and @is_inferred == (slip.step is none)
    and @from.size == slip.inference.from.size
    and (every at, line in slip.inference.from { @from[at] == line.in_words() })
    and @to == slip.to_line()
    and @counterexample is none
    and if @is_inferred {
      @explanation is none
    } else {
      @explanation == explanations.explain(question, slip.inference.to)
    }
}

// Whether it gives just this grade, with the explanation of this conclusion.
pub spec fn Feedback.conveys(
  self,
  grade: Grade,
  question: Question,
  conclusion: Conclusion,
) -> Bool {
  @is_correct == grade.is_correct
    and explanations.explain_conclusion(question, conclusion) == @explanation
    and match grade.slip {
      some(slip) => @mistake is some(shown) and shown.shows(slip, question)
      none => @mistake is none
    }
}

// Whether it shows just the mistake that was counted, if there is one.
pub spec fn Feedback.repeats(self, counted: Counted?) -> Bool {
  match counted {
    some(stored) => @mistake is some(shown)
      and shown.kind == stored.kind
      and shown.advice == stored.kind.advice
      and shown.is_inferred == stored.is_inferred
      and shown.from == stored.from_lines
      and shown.to == stored.to_line
    none => @mistake is none
  }
}

// Whether all that's worked out afresh is right, whatever was counted.
pub spec fn Feedback.is_fair(
  self,
  question: Question,
  conclusion: Conclusion,
  steps: [Inference],
) -> Bool {
  @answer is some(answer)
    and @is_correct == is_right_for(answer.verdict, question.premises(), conclusion)
    and explanations.explain_conclusion(question, conclusion) == @explanation
    and if @mistake is some(shown) and shown.step is some(number) {
      grading.find_unsound_step(question, steps) == number - 1
    }
}

pub spec fn are_quoted_from(quoted: [Text], lines: [Statement]) -> Bool {
  every text in quoted {
    any line in lines { text == wording.words(line) }
  }
}

// Whether it blames a step just if one is unsound, quotes that step as the candidate meant it, and
// calls it true only if its explanation does.
pub spec fn Feedback.fits_steps(self, question: Question, steps: [Inference]) -> Bool {
  match grading.find_unsound_step(question, steps) {
    some(at) => @mistake is some(shown)
      and shown.step == at + 1
      and steps.get(at) is some(step)
      and shown.to == wording.words(step.to)
      and are_quoted_from(shown.from, step.from)
      and (shown.kind != :wrong_lines or shown.explanation?.verdict == :certain)
    none => if @mistake is some(shown) { shown.is_inferred }
  }
}

// The question's statements must agree, as those of a published one do.
pub fn give(
  question: Question,
  conclusion: Conclusion,
  answer: Answer,
  steps: [Inference],
  counted: Counted?,
) -> Feedback {
  claim result.answer == answer and result.is_fair(question, conclusion, steps)
  claim result.repeats(counted)

  // What this build counts for an answer gives back the whole of its grade.
  claim if grading.grade(question, conclusion, answer.verdict, steps) returns grade {
    if counted == as_counted(grade) { result.conveys(grade, question, conclusion) }
  }

  explanation =
    explanations.explain_conclusion(question, conclusion) else panic("the statements agree")
  Feedback {
    answer,
    is_correct: answer.verdict == explanation.verdict,
    mistake: counted.map(stored => show(stored, question, steps)),
    explanation,
  }
}

// Which step is at fault isn't stored, since that's a matter of logic and not of naming.
pub fn show(counted: Counted, question: Question, steps: [Inference]) -> ShownMistake {
  blamed = if counted.is_inferred { none } else { grading.find_unsound_step(question, steps) }
  ShownMistake {
    kind: counted.kind,
    is_inferred: counted.is_inferred,
    step: blamed.map(at => at + 1),
    from: counted.from_lines,
    to: counted.to_line,
    advice: counted.kind.advice,
    explanation: blamed.map(at => {
      explanations.explain(question, steps[at].to) else panic("the statements agree")
    }),
  }
}
