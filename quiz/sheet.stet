// One question's score sheet: its answers, and which of them count.
import ../wire/podium { Podium }
import ./host { Question, Refusal }
import ./scoring

pub type Status =
  | standing
  | struck
  | dropped  // An undo went back to before the question was asked.

pub data Answer { podium: Podium, is_correct: Bool }

pub type Appeal = allow(Podium) | disallow(Podium) | strike

pub type Sheet {
  pub readonly stakes: Question,
  pub readonly status: Status = :standing,

  // These are in the order that they were ruled on.
  pub readonly answers: List<Answer> = [],
}
  // No podium answers twice.
  claim every later, answer in @answers {
    every earlier in 0..later { @answers[earlier].podium != answer.podium }
  }

pub fn Sheet.new(stakes: Question) -> Sheet { Sheet { stakes } }

pub fn Sheet.add_answer(edit self, answer: Answer) {
  proved require not scoring.has_answered(@answers, answer.podium)

  @answers.push(answer)
}

pub fn Sheet.mark_dropped(edit self) { @status = :dropped }

// Once an answer is correct, the later ones would never have been given.
pub fn Sheet.answers_that_count(self) -> [Answer] {
  if @status is not :standing { return [] }
  first_correct = @answers.find_where(answer => answer.is_correct) else return @answers
  @answers[..first_correct + 1]
}

// The podiums whose wrong answers count.
pub fn Sheet.answered_wrong(self) -> List<Podium> {
  claim every podium: Podium { result.has(podium) == scoring.counts_as_wrong(self, podium) }

  @answers_that_count().filter(answer => not answer.is_correct).map(answer => answer.podium)
}

// Fails, and changes nothing, if the question isn't open to this appeal.
pub fn Sheet.amend(edit self, appeal: Appeal) fails Refusal {
  if @status is not :standing { fail :not_open_to_appeal }
  match appeal {
    :allow(podium) => @overturn(Answer { podium, is_correct: false })
    :disallow(podium) => @overturn(Answer { podium, is_correct: true })
    :strike => @status = :struck
  }
}

fn Sheet.overturn(edit self, answer: Answer) fails Refusal {
  index = @answers.find(answer) else fail :not_open_to_appeal
  @answers[index].is_correct = not answer.is_correct
}
