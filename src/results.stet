// Counts how each question has gone, by every candidate's first attempt at it.
import json { Json }
import server/db { Tx }
import server/http { SignedIn }
import ./access { OpenQuestion, Outcome }

pub data Results is Json { candidates: Int, full_marks: Int, chosen: List<Int>? = none }

// Returns the results of each question, in order, as the caller may see them.
pub fn of_each(caller: SignedIn<Text>, edit tx: Tx, questions: [OpenQuestion]) -> List<Results> {
  ids = questions.map(open => open.id)
  outcomes = tx.all<Outcome>("select * from {access.first_outcomes(ids)}")
  unanswered = access.yet_to_answer(caller, edit tx, ids)
  questions.map(
    open => add_up(
      outcomes.filter(outcome => outcome.question_id == open.id),
      open.content.value.options?.size,
      unanswered.has(open.id),
    )
  )
}

// `outcomes` are those of one question, and `options` is how many it has.
fn add_up(outcomes: [Outcome], options: Size?, is_yet_to_answer: Bool) -> Results {
  // Beside `full_marks`, the counts would tell which option is right, or rule some out.
  would_hint = is_yet_to_answer and outcomes.any(outcome => outcome.chosen_option is not none)
  Results {
    candidates: candidates_in(outcomes),
    full_marks: candidates_in(outcomes.filter(outcome => outcome.has_full_marks)),
    chosen: if would_hint { none } else { options.map(size => count_choices(outcomes, size)) },
  }
}

fn count_choices(outcomes: [Outcome], options: Size) -> List<Int> {
  List.filled_by(options, at => {
    candidates_in(outcomes.filter(outcome => outcome.chosen_option == at + 1))
  })
}

fn candidates_in(outcomes: [Outcome]) -> Int { outcomes.sum(outcome => outcome.candidates) }
