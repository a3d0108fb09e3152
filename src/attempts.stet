// Grades a whole attempt, which has one answer for each of a question's conclusions.
import error
import ./answers { Answer, Inference }
import ./chains
import ./feedback { Feedback }
import ./grading { Grade }
import ./meaning { is_right }
import ./questions { Question }

pub data Graded { grades: List<Grade>, score: Int }

spec fn fits(sent: [Answer], question: Question) -> Bool {
  sent.size == question.conclusions.size and every answer in sent { answer.is_readable(question) }
}

// Returns each answer's steps, or refuses the attempt.
fn read(question: Question, sent: [Answer]) -> List<List<Inference>> {
  // A refused attempt isn't recorded, so a refusal mustn't hint at a verdict.
  claim never uses chains.search
  claim succeeds == fits(sent, question)
  claim if succeeds {
    result.size == sent.size
      and every at, answer in sent { result[at] == answer.inferences(question) }
  }

  if sent.size != question.conclusions.size {
    fail error.bad_request("Send one answer for each conclusion, in order.", code: "answer_count")
  }

  var working = List<List<Inference>>()
  for at, answer in sent {
    steps = answer.inferences(question) catch e {
      fail match e {
        :unknown_line(step) => error.bad_request(
          "Step {step} of answer {at + 1} cites a line that doesn't come before it.",
          code: "unknown_line",
        )
        :unknown_group(step) => error.bad_request(
          "Step {step} of answer {at + 1} names a group that the question doesn't.",
          code: "unknown_group",
        )
      }
    }

    working.push(steps)
  }

  working
}

pub fn grade(question: Question, sent: [Answer]) -> Graded {
  claim succeeds == fits(sent, question)

  // Each answer is graded on its own conclusion, verdict and steps.
  claim if succeeds {
    result.grades.size == sent.size and every at, answer in sent {
      result.grades[at] == grading.grade(
        question,
        question.conclusions[at].statement,
        answer.verdict,
        answer.inferences(question),
      )
    }
  }

  claim if succeeds {
    result.score == range_list(0, sent.size).count(at => {
      is_right(sent[at].verdict, question.premises(), question.conclusions[at].statement)
    })
  }

  working = read(question, sent)
  grades = List.filled_by(sent.size, at => {
    grading.grade(question, question.conclusions[at].statement, sent[at].verdict, working[at])
  })

  Graded { grades, score: grades.count(each => each.is_correct) }
}

pub fn give_feedback(question: Question, sent: [Answer]) -> List<Feedback> {
  claim succeeds == fits(sent, question)
  claim if succeeds {
    result.size == sent.size and every at, given in result {
      given.answer == sent[at]
        and given.conveys(
          grade(question, sent).grades[at],
          question,
          question.conclusions[at].statement,
        )
    }
  }

  grades = grade(question, sent).grades
  List.filled_by(sent.size, at => {
    feedback.give(question, question.conclusions[at].statement, sent[at], grades[at])
  })
}
