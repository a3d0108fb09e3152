// Grades a whole attempt, which has one answer for each of a question's conclusions.
import error
import ./answers { Answer, Inference }
import ./chains
import ./feedback { Counted, Feedback }
import ./grading { Grade }
import ./marking
import ./meaning { is_right_for }
import ./names { Group }
import ./questions { Conclusion, Question }

pub data Graded { grades: List<Grade>, score: Int }

spec fn fits(sent: [Answer], question: Question) -> Bool {
  sent.size == question.conclusions.size and every answer in sent { answer.is_readable(question) }
}

// Returns each answer's steps, or refuses the attempt.
fn read(question: Question, sent: [Answer]) -> List<List<Inference>> {
  // A refused attempt isn't recorded, so a refusal mustn't hint at a verdict.
  claim never uses chains.search
  claim succeeds == fits(sent, question)
  claim if succeeds {
    result.size == sent.size
      and every at, answer in sent { result[at] == answer.inferences(question) }
  }

  if sent.size != question.conclusions.size {
    fail error.bad_request("Send one answer for each conclusion, in order.", code: "answer_count")
  }

  var working = List<List<Inference>>()
  for at, answer in sent {
    steps = answer.inferences(question) catch e {
      fail match e {
        :unknown_line(step) => error.bad_request(
          "Step {step} of answer {at + 1} cites a line that doesn't come before it.",
          code: "unknown_line",
        )
        :unknown_group(step) => error.bad_request(
          "Step {step} of answer {at + 1} names a group that the question doesn't.",
          code: "unknown_group",
        )
      }
    }

    working.push(steps)
  }

  working
}

pub fn grade(question: Question, sent: [Answer]) -> Graded {
  claim succeeds == fits(sent, question)

  // Each answer is graded on its own conclusion, verdict and steps.
  claim if succeeds {
    result.grades.size == sent.size and every at, answer in sent {
      result.grades[at] == grading.grade(
        question,
        question.conclusions[at],
        answer.verdict,
        answer.inferences(question),
      )
    }
  }

  claim if succeeds {
    result.score == range_list(0, sent.size).count(at => {
      is_right_for(sent[at].verdict, question.premises(), question.conclusions[at])
    })
  }

  working = read(question, sent)
  grades = List.filled_by(sent.size, at => {
    grading.grade(question, question.conclusions[at], sent[at].verdict, working[at])
  })

  Graded { grades, score: grades.count(each => each.is_correct) }
}

// `counted` has the mistakes that were stored with the attempt, by their conclusions' numbers.
pub fn give_feedback(
  question: Question,
  sent: [Answer],
  counted: Map<Int, Counted>,
) -> List<Feedback> {
  claim succeeds == fits(sent, question)
  claim if succeeds {
    result.size == sent.size and every at, given in result {
      given.answer == sent[at]
        and given.is_fair(question, question.conclusions[at], sent[at].inferences(question))
    }
  }

  claim if succeeds and question.has_one_spelling_each() {
    every at, given in result { given.repeats(counted.get(at + 1)) }
  }

  claim if succeeds and not question.has_one_spelling_each() {
    every at, given in result { given.fits_steps(question, sent[at].inferences(question)) }
  }

  // What this build counts for an attempt gives back the whole of each answer's grade.
  claim if succeeds and grade(question, sent) returns graded {
    every at, given in result {
      if feedback.as_counted(graded.grades[at]) returns fresh and counted.get(at + 1) == fresh {
        given.conveys(graded.grades[at], question, question.conclusions[at])
      }
    }
  }

  working = read(question, sent)
  List.filled_by(sent.size, at => {
    conclusion = question.conclusions[at]
    mistake = unless_misread(counted.get(at + 1), question, conclusion, sent[at], working[at])
    feedback.give(question, conclusion, sent[at], working[at], mistake)
  })
}

// On a question that spells a group in two ways, an earlier build could misread a step. It might
// then blame a sound one, pass an unsound one or name the wrong mistake. Such an answer gets its
// true mistake, or none.
fn unless_misread(
  counted: Counted?,
  question: Question,
  conclusion: Conclusion,
  answer: Answer,
  steps: [Inference],
) -> Counted? {
  claim if not question.has_one_spelling_each()
      and grading.find_unsound_step(question, steps) is some(at) {
    result is some(kept) and feedback.are_quoted_from(kept.from_lines, steps[at].from)
  }

  if not question.spells_a_group_twice() { return counted }
  fresh = feedback.as_counted(grading.grade(question, conclusion, answer.verdict, steps))
  if counted == fresh or not could_be_about(counted, question, steps) { return fresh }

  // A mistake needn't quote the line that was misread, so see whether a misreading leads to it.
  is_misread = [false, true].any(keeps_copies => {
    misread = with_first_spellings(answer, question, keeps_copies).inferences(question)
    counted == feedback.as_counted(grading.grade(question, conclusion, answer.verdict, misread))
  }) catch _ {
    panic("respelling keeps an answer readable")
  }

  if is_misread { fresh } else { counted }
}

// Whether a mistake is true to these steps, however its build named it.
fn could_be_about(mistake: Counted?, question: Question, steps: [Inference]) -> Bool {
  at = grading.find_unsound_step(question, steps) else return mistake?.is_inferred != false
  counted = mistake else return false
  Inference { from, to } = steps[at]
  not counted.is_inferred
    and counted.to_line == to.in_words()
    and counted.from_lines.all(quoted => from.any(line => quoted == line.in_words()))
    and (counted.kind != :wrong_lines or marking.follows(question.premises(), to))
}

// Earlier builds took each name for its group's first spelling. Some kept a name that was copied
// exactly from the question.
fn with_first_spellings(answer: Answer, question: Question, keeps_copies: Bool) -> Answer {
  spellings = question.spellings()
  kept: List<Group> = if keeps_copies { question.groups() } else { [] }
  var respelled = copy answer
  for edit step in respelled.steps {
    first = spellings.respell_as_first(step.statement) else panic("the question names these groups")
    if not kept.has(step.statement.subject) { step.statement.subject = first.subject }
    if not kept.has(step.statement.predicate) { step.statement.predicate = first.predicate }
  }

  respelled
}
