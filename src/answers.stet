// A candidate's answer as it's sent, and the inferences that its steps stand for.
import json { Json }
import ./names { Group, case_key, is_same_group }
import ./questions { Question }
import ./statements { Statement, Verdict }

const max_steps = 20
const max_lines = questions.max_statements + max_steps

// Lines are numbered from 1: first the question's statements, and then this answer's steps.
pub type LineNumbers = List<Int> where it.size <= max_lines
pub data Step is Json { from: LineNumbers, statement: Statement }

pub type Steps = List<Step> where it.size <= max_steps
pub data Answer is Json { verdict: Verdict, steps: Steps = [] }

pub fn Answer.without_marks(self) -> Answer {
  steps = @steps.map(step => Step { ..step, statement: step.statement.without_marks() })
  Answer { ..self, steps }
}

pub data Inference { from: List<Statement>, to: Statement }

pub type Unreadable = unknown_line(step: Int) | unknown_group(step: Int)

// Whether a step cites only lines that come before it, and names only the question's groups.
spec fn is_readable(step: Step, steps_before: Int, question: Question) -> Bool {
  (every number in step.from { 1 <= number <= question.statements.size + steps_before })
    and question.names_in_any_spelling(step.statement.subject)
    and question.names_in_any_spelling(step.statement.predicate)
}

pub spec fn Answer.is_readable(self, question: Question) -> Bool {
  every at, step in @steps { is_readable(step, at, question) }
}

// Whether an inference is from just the lines that a step cites, to what the step says in the
// question's own spelling.
spec fn stands_for(inference: Inference, step: Step, lines: [Statement]) -> Bool {
  questions.say_the_same(inference.to, step.statement) and every line: Statement {
    inference.from.has(line) == any number in step.from { lines.get(number - 1) == line }
  }
}

// A group that's typed just as the question names it is never taken for another. One that differs
// from a spelling only in case or ordinary spaces is never taken for one that differs in more.
spec fn keeps_name(read: Group, typed: Group, question: Question) -> Bool {
  (not question.names(typed) or read == typed) and every named: Group {
    if question.names(named)
        and is_same_group(named, typed)
        and case_key(named) == case_key(typed) {
      case_key(read) == case_key(typed)
    }
  }
}

// Looks up the lines that each step cites, and gives them in the order of their numbers.
pub fn Answer.inferences(self, question: Question) -> List<Inference> {
  claim succeeds == @is_readable(question)
  claim if succeeds {
    result.size == @steps.size and every at, inference in result {
      stands_for(inference, @steps[at], question.statements + result[..at].map(each => each.to))
        and question.names(inference.to.subject)
        and question.names(inference.to.predicate)
    }
  }

  claim if succeeds {
    every at, inference in result {
      keeps_name(inference.to.subject, @steps[at].statement.subject, question)
        and keeps_name(inference.to.predicate, @steps[at].statement.predicate, question)
    }
  }

  spellings = question.spellings()
  var lines: List<Statement> = question.statements, inferences = List<Inference>()
  for at, step in @steps {
    invariant inferences.size == at
    invariant lines == question.statements + inferences.map(each => each.to)
    invariant every done in 0..at { is_readable(@steps[done], done, question) }
    invariant every done, inference in inferences {
      stands_for(
        inference,
        @steps[done],
        question.statements + inferences[..done].map(each => each.to),
      )
        and question.names(inference.to.subject)
        and question.names(inference.to.predicate)
    }

    if not step.from.all(number => 1 <= number <= lines.size) {
      fail Unreadable.unknown_line(at + 1)
    }

    to = spellings.respell_as_closest(step.statement) else fail Unreadable.unknown_group(at + 1)
    inferences.push(Inference { from: look_up(step.from, lines), to })
    lines.push(to)
  }

  inferences
}

fn look_up(numbers: [Int], lines: [Statement]) -> List<Statement> {
  claim every line: Statement {
    result.has(line) == any number in numbers { lines.get(number - 1) == line }
  }

  var found = List<Statement>()
  in_order = numbers.sorted()
  for at, number in in_order {
    invariant every line in found {
      any cited in numbers { lines.get(cited - 1) == line }
    }

    invariant every done in in_order[..at] { lines.get(done - 1) is some(line) and found.has(line) }

    found.push_unique(lines[number - 1])
  }

  found
}
