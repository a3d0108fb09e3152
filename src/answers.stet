// A candidate's answer as it's sent, and the inferences that its steps stand for.
import json { Json }
import ./questions { Question }
import ./statements { Statement, Verdict }

const max_steps = 20
const max_lines = questions.max_statements + max_steps

// Lines are numbered from 1: first the question's statements, and then this answer's steps.
pub type LineNumbers = List<Int> where it.size <= max_lines
pub data Step is Json { from: LineNumbers, statement: Statement }

pub type Steps = List<Step> where it.size <= max_steps
pub data Answer is Json { verdict: Verdict, steps: Steps = [] }

pub data Inference { from: List<Statement>, to: Statement }

pub type Unreadable = unknown_line(step: Int) | unknown_group(step: Int)

// Looks up the lines that each step cites, and gives them in the order of their numbers.
pub fn Answer.inferences(self, question: Question) -> List<Inference> {
  spellings = question.spellings()
  var lines: List<Statement> = question.statements, inferences = List<Inference>()
  for at, step in @steps {
    if not step.from.all(number => 1 <= number <= lines.size) {
      fail Unreadable.unknown_line(at + 1)
    }

    to = spellings.respell(step.statement) else fail Unreadable.unknown_group(at + 1)
    var from = List<Statement>()
    for number in step.from.sorted() { from.push_unique(lines[number - 1]) }
    inferences.push(Inference { from, to })
    lines.push(to)
  }

  inferences
}
