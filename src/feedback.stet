// What a candidate is told about one answer.
import json { Json }
import ./answers { Answer }
import ./explanations { Explanation }
import ./grading { Grade, Slip }
import ./mistakes { Mistake }
import ./questions { Question }
import ./statements { Statement }

// If the mistake is in one of the candidate's own steps, `step` says which, and `explanation` is
// about what that step says. Otherwise the mistake is inferred from the verdict.
pub data ShownMistake is Json {
  kind: Mistake,
  is_inferred: Bool,
  step: Int?,
  from: List<Text>,
  to: Text,
  advice: Text,
  explanation: Explanation?,
}

pub data Feedback is Json {
  answer: Answer,
  is_correct: Bool,
  mistake: ShownMistake?,
  explanation: Explanation,
}

spec fn ShownMistake.shows(self, slip: Slip, question: Question) -> Bool {
  @kind == slip.mistake
    and @advice == slip.mistake.advice
    and @step == slip.step
    and @is_inferred == (slip.step is none)
    and @from.size == slip.inference.from.size
    and (every at, line in slip.inference.from { @from[at] == line.in_words() })
    and @to == slip.inference.to.in_words()
    and if @is_inferred {
      @explanation is none
    } else {
      @explanation == explanations.explain(question, slip.inference.to)
    }
}

// Whether it gives just this grade, with the explanation of this conclusion.
pub spec fn Feedback.conveys(
  self,
  grade: Grade,
  question: Question,
  conclusion: Statement,
) -> Bool {
  @is_correct == grade.is_correct
    and explanations.explain(question, conclusion) == @explanation
    and match grade.slip {
      some(slip) => @mistake is some(shown) and shown.shows(slip, question)
      none => @mistake is none
    }
}

// The question's statements must agree, as those of a published one do.
pub fn give(question: Question, conclusion: Statement, answer: Answer, grade: Grade) -> Feedback {
  claim result.answer == answer and result.conveys(grade, question, conclusion)

  Feedback {
    answer,
    is_correct: grade.is_correct,
    mistake: grade.slip.map(slip => show(slip, question)),
    explanation: explain(question, conclusion),
  }
}

fn show(slip: Slip, question: Question) -> ShownMistake {
  ShownMistake {
    kind: slip.mistake,
    is_inferred: slip.step is none,
    step: slip.step,
    from: slip.inference.from.map(line => line.in_words()),
    to: slip.inference.to.in_words(),
    advice: slip.mistake.advice,
    explanation: slip.step.map(_ => explain(question, slip.inference.to)),
  }
}

fn explain(question: Question, statement: Statement) -> Explanation {
  explanations.explain(question, statement) else panic("the statements agree")
}
