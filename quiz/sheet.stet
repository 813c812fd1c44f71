// One question's score sheet: its answers, and what they're worth.
import ../wire/podium { Podium }
import ./board { Question }

pub type Status =
  | standing
  | dropped  // An undo went back to before the question was asked.

pub data Answer { podium: Podium, is_correct: Bool }

// The answers are in the order that they were ruled on.
pub data Sheet { question: Question, status: Status = :standing, answers: List<Answer> = [] }

// What the question adds to each podium's score.
pub fn Sheet.gains(self, podium_count: Size) -> List<Int> {
  var gains = List.filled(podium_count, 0)
  for answer in @answers {
    gains[answer.podium] += if answer.is_correct {
      @question.points
    } else {
      -Int(@question.penalty)
    }
  }

  gains
}
