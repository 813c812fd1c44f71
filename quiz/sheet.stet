// One question's score sheet: its answers, and what they're worth.
import ../wire/podium { Podium }
import ./host { Question, Refusal }
import ./scoring

pub type Status =
  | standing
  | struck
  | dropped  // An undo went back to before the question was asked.

pub data Answer { podium: Podium, is_correct: Bool }

pub type Appeal = allow(Podium) | disallow(Podium) | strike

// The answers are in the order that they were ruled on.
pub data Sheet { stakes: Question, status: Status = :standing, answers: List<Answer> = [] }

// Once an answer is correct, the later ones would never have been given.
fn Sheet.answers_that_count(self) -> [Answer] {
  if @status is not :standing { return [] }
  first_correct = @answers.find_where(answer => answer.is_correct) else return @answers
  @answers[..first_correct + 1]
}

// Adds the points or takes the whole penalty of each answer that counts.
pub fn Sheet.add_face_values(self, edit scores: [Int]) {
  claim every podium, score in scores {
    score == (old scores)[podium] + scoring.face_value(self, podium)
  }

  counted = @answers_that_count()
  for index, answer in counted {
    invariant every podium, score in scores {
      score == (old scores)[podium] + scoring.worth(@answers[..index], @stakes, podium)
    }

    scores[answer.podium] += if answer.is_correct { @stakes.points } else { -Int(@stakes.penalty) }
  }

  // The answers that were left out follow a correct one, so they're worth nothing.
  prove if 0 < counted.size < @answers.size {
    every podium, score in scores {
      score == (old scores)[podium] + scoring.face_value(self, podium)
    }
  }
}

// What the question would add to each podium's score if nothing were forgiven.
pub fn Sheet.face_values(self, podium_count: Size) -> List<Int> {
  claim result.size == podium_count
  claim every podium, value in result { value == scoring.face_value(self, podium) }

  var values = List.filled(podium_count, 0)
  @add_face_values(edit values)
  values
}

// The podiums whose wrong answers count.
pub fn Sheet.answered_wrong(self) -> List<Podium> {
  claim every podium: Podium { result.has(podium) == scoring.counts_as_wrong(self, podium) }

  @answers_that_count().filter(answer => not answer.is_correct).map(answer => answer.podium)
}

// Fails, and changes nothing, if the question isn't open to this appeal.
pub fn Sheet.amend(edit self, appeal: Appeal) fails Refusal {
  if @status is not :standing { fail :not_open_to_appeal }
  match appeal {
    :allow(podium) => @overturn(Answer { podium, is_correct: false })
    :disallow(podium) => @overturn(Answer { podium, is_correct: true })
    :strike => @status = :struck
  }
}

fn Sheet.overturn(edit self, answer: Answer) fails Refusal {
  index = @answers.find(answer) else fail :not_open_to_appeal
  @answers[index].is_correct = not answer.is_correct
}
