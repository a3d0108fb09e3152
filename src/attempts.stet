// Grades an attempt that has one answer for each of a question's conclusions. One that chooses an
// option goes to src/choices.stet, which has the same two public functions.
import error
import ./answers { Answer, Inference }
import ./chains
import ./feedback { Counted, Feedback, Graded }
import ./grading
import ./meaning { is_right_for }
import ./old_attempts
import ./questions { Question }

spec fn fits(sent: [Answer], question: Question) -> Bool {
  sent.size == question.conclusions.size and every answer in sent { answer.is_readable(question) }
}

// Returns each answer's steps, or refuses the attempt.
fn read(question: Question, sent: [Answer]) -> List<List<Inference>> {
  // A refused attempt isn't recorded, so a refusal mustn't hint at a verdict.
  claim never uses chains.search
  claim succeeds == fits(sent, question)
  claim if succeeds {
    result.size == sent.size
      and every at, answer in sent { result[at] == answer.inferences(question) }
  }

  if sent.size != question.conclusions.size {
    fail error.bad_request("Send one answer for each conclusion, in order.", code: "answer_count")
  }

  var working = List<List<Inference>>()
  for at, answer in sent {
    steps = answer.inferences(question) catch e {
      fail match e {
        :unknown_line(step) => error.bad_request(
          "Step {step} of answer {at + 1} cites a line that doesn't come before it.",
          code: "unknown_line",
        )
        :unknown_group(step) => error.bad_request(
          "Step {step} of answer {at + 1} names a group that the question doesn't.",
          code: "unknown_group",
        )
      }
    }

    working.push(steps)
  }

  working
}

pub fn grade(question: Question, sent: [Answer]) -> Graded {
  claim succeeds == fits(sent, question)
  claim if succeeds { result.out_of == sent.size }

  // Each answer is graded on its own conclusion, verdict and steps.
  claim if succeeds {
    result.mistakes.size == sent.size and every at, answer in sent {
      result.mistakes[at] == feedback.as_counted(
        grading.grade(
          question,
          question.conclusions[at],
          answer.verdict,
          answer.inferences(question),
        )
      )
    }
  }

  claim if succeeds {
    result.score == range_list(0, sent.size).count(at => {
      is_right_for(sent[at].verdict, question.premises(), question.conclusions[at])
    })
  }

  working = read(question, sent)
  grades = List.filled_by(sent.size, at => {
    grading.grade(question, question.conclusions[at], sent[at].verdict, working[at])
  })

  Graded {
    score: grades.count(each => each.is_correct),
    out_of: grades.size,
    mistakes: grades.map(each => feedback.as_counted(each)),
  }
}

// `counted` has the mistakes that were stored with the attempt, by their conclusions' numbers.
pub fn give_feedback(
  question: Question,
  sent: [Answer],
  counted: Map<Int, Counted>,
) -> List<Feedback> {
  claim succeeds == fits(sent, question)
  claim if succeeds {
    result.size == sent.size and every at, given in result {
      given.answer == sent[at]
        and given.is_fair(question, question.conclusions[at], sent[at].inferences(question))
    }
  }

  claim if succeeds and question.has_one_spelling_each() {
    every at, given in result { given.repeats(counted.get(at + 1)) }
  }

  claim if succeeds and not question.has_one_spelling_each() {
    every at, given in result { given.fits_steps(question, sent[at].inferences(question)) }
  }

  // What this build counts for an attempt gives back the whole of each answer's grade.
  claim if succeeds and grade(question, sent) returns graded {
    every at, given in result {
      if counted.get(at + 1) == graded.mistakes[at] {
        given.conveys(
          grading.grade(
            question,
            question.conclusions[at],
            sent[at].verdict,
            sent[at].inferences(question),
          ),
          question,
          question.conclusions[at],
        )
      }
    }
  }

  working = read(question, sent)
  List.filled_by(sent.size, at => {
    conclusion = question.conclusions[at]
    mistake =
      old_attempts.corrected(counted.get(at + 1), question, conclusion, sent[at], working[at])
    feedback.give(question, conclusion, sent[at], working[at], mistake)
  })
}
