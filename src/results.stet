// Counts how each question has gone, by every candidate's first attempt at it.
import json { Json }
import server/db { Tx }
import server/http { SignedIn }
import ./access { OpenQuestion, Outcome }

pub data Results is Json { candidates: Int, full_marks: Int, chosen: List<Int>? = none }

// Returns the results of each question, in order, as the caller may see them.
pub fn of_each(caller: SignedIn<Text>, edit tx: Tx, questions: [OpenQuestion]) -> List<Results> {
  ids = questions.map(open => open.id)
  outcomes = tx.all<Outcome>("select * from {access.first_outcomes(ids)}")
  unanswered = access.yet_to_answer(caller, edit tx, ids)
  questions.map(
    open => add_up(
      outcomes.filter(outcome => outcome.question_id == open.id),
      open.content.value.options?.size,
      unanswered.has(open.id),
    )
  )
}

// `outcomes` are those of one question, and `options` is how many it has.
fn add_up(outcomes: [Outcome], options: Size?, is_yet_to_answer: Bool) -> Results {
  claim result.candidates == outcomes.sum(each => each.candidates)
  claim result.full_marks
    == outcomes.sum(each => if each.has_full_marks { each.candidates } else { 0 })
  claim (result.chosen is not none)
    == (options is not none
      and (not is_yet_to_answer or every each in outcomes { each.chosen_option is none }))
  claim if result.chosen is some(counts) {
    options == counts.size and every at, count in counts {
      count == outcomes.sum(each => if each.chosen_option == at + 1 { each.candidates } else { 0 })
    }
  }

  // Beside `full_marks`, the counts would tell which option is right, or rule some out.
  would_hint = is_yet_to_answer and outcomes.any(outcome => outcome.chosen_option is not none)
  Results {
    candidates: candidates_in(outcomes),
    full_marks: candidates_in(outcomes.filter(outcome => outcome.has_full_marks)),
    chosen: if would_hint { none } else { options.map(size => count_choices(outcomes, size)) },
  }
}

// Someone who is yet to answer can't tell which options were chosen, and so which of them scored.
pub proof fn choices_are_hidden(one: [Outcome], other: [Outcome], options: Size?) {
  require one.size == other.size and every at, each in one {
    each.candidates == other[at].candidates
      and each.has_full_marks == other[at].has_full_marks
      and (each.chosen_option is none) == (other[at].chosen_option is none)
  }

  claim add_up(one, options, true) == add_up(other, options, true)
}

fn count_choices(outcomes: [Outcome], options: Size) -> List<Int> {
  List.filled_by(options, at => {
    candidates_in(outcomes.filter(outcome => outcome.chosen_option == at + 1))
  })
}

fn candidates_in(outcomes: [Outcome]) -> Int { outcomes.sum(outcome => outcome.candidates) }
