// Corrects the mistake that an old attempt shows, if the build that saved it misread a step. That
// could only happen on a question that spells a group in two ways, which this build never saves.
// Such a build might blame a sound step, pass an unsound one or name the wrong mistake.
import ./answers { Answer, Inference }
import ./feedback { Counted }
import ./grading
import ./marking
import ./names { Group }
import ./questions { Conclusion, Question }

// How earlier builds read a name in a step. One sort always took it for its group's first spelling.
// The other did so unless it was copied exactly from the question.
type OldReading = always_first | first_unless_copied

// Returns the mistake that was stored, unless a step was misread. The answer then gets its true
// mistake, or none. `steps` are the answer's, as this build reads them.
pub fn corrected(
  stored: Counted?,
  question: Question,
  conclusion: Conclusion,
  answer: Answer,
  steps: [Inference],
) -> Counted? {
  claim if not question.has_one_spelling_each()
      and grading.find_unsound_step(question, steps) is some(at) {
    result is some(kept) and feedback.are_quoted_from(kept.from_lines, steps[at].from)
  }

  if not question.spells_a_group_twice() { return stored }
  fresh = feedback.as_counted(grading.grade(question, conclusion, answer.verdict, steps))
  if stored == fresh or not is_true_to_steps(stored, question, steps) { return fresh }

  // A mistake needn't quote the line that was misread, so see whether an old reading leads to it.
  is_misread = OldReading.all.any(reading => {
    misread = as_read_by(reading, answer, question).inferences(question)
    stored == feedback.as_counted(grading.grade(question, conclusion, answer.verdict, misread))
  }) catch _ {
    panic("respelling keeps an answer readable")
  }

  if is_misread { fresh } else { stored }
}

// Whether a mistake is true to these steps, however its build named it.
fn is_true_to_steps(mistake: Counted?, question: Question, steps: [Inference]) -> Bool {
  at = grading.find_unsound_step(question, steps) else return not blames_a_step(mistake)
  counted = mistake else return false
  Inference { from, to } = steps[at]
  blames_a_step(mistake)
    and counted.to_line == to.in_words()
    and counted.from_lines.all(quoted => from.any(line => quoted == line.in_words()))
    and (counted.kind != :wrong_lines or marking.follows(question.premises(), to))
}

fn blames_a_step(mistake: Counted?) -> Bool { mistake is some(counted) and not counted.is_inferred }

// Spells each step's names as an earlier build would have taken them.
fn as_read_by(reading: OldReading, answer: Answer, question: Question) -> Answer {
  spellings = question.spellings()
  kept: List<Group> = match reading {
    :always_first => []
    :first_unless_copied => question.groups()
  }

  var respelled = copy answer
  for edit step in respelled.steps {
    first = spellings.respell_as_first(step.statement) else panic("the question names these groups")
    if not kept.has(step.statement.subject) { step.statement.subject = first.subject }
    if not kept.has(step.statement.predicate) { step.statement.predicate = first.predicate }
  }

  respelled
}
