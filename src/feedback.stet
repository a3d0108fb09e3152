// What a candidate is told about one answer.
import json { Json }
import ./answers { Answer }
import ./explanations { Explanation }
import ./grading { Grade, Slip }
import ./mistakes { Mistake }
import ./questions { Question }
import ./statements { Statement }

// If the mistake is in one of the candidate's own steps, `step` says which, and `explanation` is
// about what that step says. Otherwise the mistake is inferred from the verdict.
pub data ShownMistake is Json {
  kind: Mistake,
  is_inferred: Bool,
  step: Int?,
  from: List<Text>,
  to: Text,
  advice: Text,
  explanation: Explanation?,
}

pub data Feedback is Json {
  answer: Answer,
  is_correct: Bool,
  mistake: ShownMistake?,
  explanation: Explanation,
}

// The question's statements must agree, as those of a published one do.
pub fn give(question: Question, conclusion: Statement, answer: Answer, grade: Grade) -> Feedback {
  Feedback {
    answer,
    is_correct: grade.is_correct,
    mistake: grade.slip.map(slip => show(slip, question)),
    explanation: explain(question, conclusion),
  }
}

fn show(slip: Slip, question: Question) -> ShownMistake {
  ShownMistake {
    kind: slip.mistake,
    is_inferred: slip.step is none,
    step: slip.step,
    from: slip.inference.from.map(line => line.in_words()),
    to: slip.inference.to.in_words(),
    advice: slip.mistake.advice,
    explanation: slip.step.map(_ => explain(question, slip.inference.to)),
  }
}

fn explain(question: Question, statement: Statement) -> Explanation {
  explanations.explain(question, statement) else panic("the statements agree")
}
