// One question's score sheet: its answers, and what they're worth.
import ../wire/podium { Podium }
import ./board { Command, Question }
import ./scoring

pub type Status =
  | standing
  | struck
  | dropped  // An undo went back to before the question was asked.

pub data Answer { podium: Podium, is_correct: Bool }

pub type Amount = Int where it >= 0

// What a podium couldn't pay on a question, and so never has to: points that an appeal would have
// taken back, and some or all of the penalty.
pub data Forgiven { points: Amount = 0, penalty: Amount = 0 }

fn Forgiven.points_held(self, face_value: Int) -> Int { max(face_value, @points) }

fn Forgiven.penalty_paid(self, face_value: Int) -> Int { max(-face_value - @penalty, 0) }

// The answers are in the order that they were ruled on.
pub data Sheet {
  question: Question,
  status: Status = :standing,
  answers: List<Answer> = [],
  forgiven: Map<Podium, Forgiven> = Map(),
}

// Once an answer is correct, the later ones would never have been given.
fn Sheet.answers_that_count(self) -> [Answer] {
  if @status is not :standing { return [] }
  first_correct = @answers.find_where(answer => answer.is_correct) else return @answers
  @answers[..first_correct + 1]
}

// What the question would add to each podium's score if nothing were forgiven.
fn Sheet.face_values(self, podium_count: Size) -> List<Int> {
  claim result.size == podium_count
  claim every podium, gain in result { gain == scoring.face_value(self, podium) }

  var gains = List.filled(podium_count, 0)
  counted = @answers_that_count()
  for index, answer in counted {
    invariant every podium, gain in gains {
      gain == scoring.worth(@answers[..index], @question, podium)
    }

    gains[answer.podium] += if answer.is_correct {
      @question.points
    } else {
      -Int(@question.penalty)
    }
  }

  // The answers that were left out follow a correct one, so they're worth nothing.
  prove if 0 < counted.size < @answers.size {
    every podium, gain in gains { gain == scoring.face_value(self, podium) }
  }

  gains
}

// What the question adds to each podium's score.
pub fn Sheet.gains(self, podium_count: Size) -> List<Int> {
  claim result.size == podium_count
  claim every podium, gain in result { gain == scoring.gain(self, podium) }

  var gains = @face_values(podium_count)
  if @status is :dropped { return gains }
  for podium, forgiven in @forgiven {
    invariant gains.size == podium_count and every other, gain in gains {
      gain
        == if _rest.has(other) {
          scoring.face_value(self, other)
        } else {
          scoring.gain(self, other)
        }
    }

    face_value = gains[podium]
    gains[podium] = forgiven.points_held(face_value) - forgiven.penalty_paid(face_value)
  }

  gains
}

// Brings each score that this question has just taken below 0 back up to 0, and its gain with it.
// A podium pays back points before it pays a penalty, so the penalty is forgiven first.
pub fn Sheet.forgive_debts(edit self, edit scores: [Int]) {
  require @status is not :dropped

  claim identical(self, Sheet { ..old self, forgiven: @forgiven })
  claim every podium, score in scores {
    score == max((old scores)[podium], 0)
      and scoring.gain(self, podium) - scoring.gain(old self, podium)
        == score - (old scores)[podium]
  }

  claim every podium, _ in @forgiven {
    (old @forgiven).has(podium) or (podium < scores.size and (old scores)[podium] < 0)
  }

  face_values = @face_values(scores.size)
  for podium, face_value in face_values {
    invariant every other, score in scores {
      score == if other < podium { max((old scores)[other], 0) } else { (old scores)[other] }
        and scoring.gain(self, other) - scoring.gain(old self, other) == score - (old scores)[other]
    }

    debt = -scores[podium]
    if debt <= 0 { continue }

    before = @forgiven.get(podium) else Forgiven {}
    off_penalty = min(debt, before.penalty_paid(face_value))
    @forgiven[podium] = Forgiven {
      points: before.points_held(face_value) + debt - off_penalty,
      penalty: before.penalty + off_penalty,
    }

    scores[podium] = 0
  }
}

// The podiums whose wrong answers count.
pub fn Sheet.answered_wrong(self) -> List<Podium> {
  claim every podium: Podium { result.has(podium) == scoring.counts_as_wrong(self, podium) }

  @answers_that_count().filter(answer => not answer.is_correct).map(answer => answer.podium)
}

// Returns false, and changes nothing, if the question isn't open to this appeal.
pub fn Sheet.amend(edit self, appeal: Command) -> Bool {
  if @status is not :standing { return false }
  match appeal {
    :allow(_, podium) => @overturn(Answer { podium, is_correct: false })
    :disallow(_, podium) => @overturn(Answer { podium, is_correct: true })
    :strike(_) => {
      @status = :struck
      true
    }
    else => panic("only an appeal amends a sheet")
  }
}

fn Sheet.overturn(edit self, answer: Answer) -> Bool {
  index = @answers.find(answer) else return false
  @answers[index].is_correct = not answer.is_correct
  true
}
