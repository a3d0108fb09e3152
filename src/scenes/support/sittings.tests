// Drawn runs of attempts at a question whose statements are "all a b" and "all b c".
import /src/answers { Answer, Step }
import /src/helpers { said }
import /src/statements { Verdict }

// One of three candidates, or one of three questions.
pub type Place = first | second | third

pub type Working =
  | no_steps
  | sound
  | backward
  | sound_then_backward
  | too_few_lines
  | leap
  | unreadable

pub data Choice { verdict: Verdict, working: Working }

pub data Sitting { candidate: Place, question: Place, choices: [Choice; 2], is_sent_twice: Bool }
pub type Sittings = List<Sitting> where 8 <= it.size <= 20

pub fn Choice.answer(self) -> Answer {
  joined = Step { from: [1, 2], statement: said("all a c") }
  steps: List<Step> = match @working {
    :no_steps => []
    :sound => [joined]
    :backward => [Step { from: [1], statement: said("all b a") }]
    :sound_then_backward => [joined, Step { from: [3], statement: said("all c a") }]
    :too_few_lines => [Step { from: [Int(@verdict) % 2 + 1], statement: said("all a c") }]
    :leap => [
      Step {
        from: [1, 2],
        statement: said(if @verdict == :certain { "no a c" } else { "no c a" }),
      },
    ]
    :unreadable => [Step { from: [9], statement: said("all a c") }]
  }

  Answer { verdict: @verdict, steps }
}
