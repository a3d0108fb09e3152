// Counts how each question has gone, by every candidate's first attempt at it.
import json { Json }
import server/db { Tx }
import ./access { Outcome }

pub data Results is Json { candidates: Int, full_marks: Int }

// Returns the results of each question, in order.
pub fn of_each(edit tx: Tx, questions: [access.OpenQuestion]) -> List<Results> {
  ids = questions.map(open => open.id)
  outcomes = tx.all<Outcome>("select * from {access.first_outcomes(ids)}")
  questions.map(open => add_up(open.id, outcomes))
}

fn add_up(question_id: Int, outcomes: [Outcome]) -> Results {
  own = outcomes.filter(outcome => outcome.question_id == question_id)
  Results {
    candidates: own.sum(outcome => outcome.candidates),
    full_marks: own.filter(outcome => outcome.has_full_marks).sum(outcome => outcome.candidates),
  }
}
