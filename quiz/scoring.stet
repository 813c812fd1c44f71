// What the scores have to be. Only proofs use this, and it shares no logic with the sheets.
import ./board { Question }
import ./sheet { Answer, Sheet }

// What a question adds to a podium's score.
pub spec fn gain(sheet: Sheet, podium: Int) -> Int {
  if sheet.status is :standing { worth(sheet.answers, sheet.question, podium) } else { 0 }
}

// An answer is worth the question's points or penalty, unless an earlier one is correct.
pub spec fn worth(answers: [Answer], question: Question, podium: Int) -> Int {
  last = answers.last() else return 0
  earlier = answers[..answers.size - 1]
  stake = if last.is_correct { Int(question.points) } else { -Int(question.penalty) }
  counts = last.podium == podium and every answer in earlier { not answer.is_correct }
  worth(earlier, question, podium) + if counts { stake } else { 0 }
}

pub spec fn counts_as_wrong(sheet: Sheet, podium: Int) -> Bool {
  sheet.status is :standing and any index, answer in sheet.answers {
    answer.podium == podium and every up_to in 0..=index { not sheet.answers[up_to].is_correct }
  }
}

pub proof fn later_answers_are_worthless(answers: [Answer], question: Question, count: Int) {
  require 0 < count <= answers.size, answers[count - 1].is_correct

  claim every podium: Int {
    worth(answers, question, podium) == worth(answers[..count], question, podium)
  }

  if count < answers.size {
    later_answers_are_worthless(answers[..answers.size - 1], question, count)
  }
}
