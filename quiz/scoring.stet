// What the scores have to be. Only proofs use this, and it shares no logic with the sheets.
import ./board { Board, Question }
import ./sheet { Answer, Sheet }

// What a question adds to a podium's score.
pub spec fn gain(sheet: Sheet, podium: Int) -> Int {
  if sheet.status is :standing { worth(sheet.answers, sheet.question, podium) } else { 0 }
}

// An answer is worth the question's points or penalty, unless an earlier one is correct.
pub spec fn worth(answers: [Answer], question: Question, podium: Int) -> Int {
  last = answers.last() else return 0
  earlier = answers[..answers.size - 1]
  stake = if last.is_correct { Int(question.points) } else { -Int(question.penalty) }
  counts = last.podium == podium and every answer in earlier { not answer.is_correct }
  worth(earlier, question, podium) + if counts { stake } else { 0 }
}

pub spec fn counts_as_wrong(sheet: Sheet, podium: Int) -> Bool {
  sheet.status is :standing and any index, answer in sheet.answers {
    answer.podium == podium and every up_to in 0..=index { not sheet.answers[up_to].is_correct }
  }
}

pub spec fn total(sheets: [Sheet], podium: Int) -> Int { sheets.sum(sheet => gain(sheet, podium)) }

pub spec fn adds_up(scores: [Int], sheets: [Sheet]) -> Bool {
  every podium, score in scores { score == total(sheets, podium) }
}

// Whether the board is on the latest question that isn't dropped, which nobody has won if it's
// still going on.
pub spec fn is_current(board: Board, sheets: [Sheet]) -> Bool {
  board.number <= sheets.size
    and (every index in board.number..sheets.size { sheets[index].status is :dropped })
    and (board.number == 0 or sheets[board.number - 1].status is not :dropped)
    and if board.phase is not :idle {
      sheets.get(board.number - 1) is some(sheet)
        and sheet.status is :standing
        and sheet.question == board.question
        and every answer in sheet.answers { not answer.is_correct }
    }
}

// Whether the earlier sheets are unchanged, apart from this question's.
pub spec fn differs_only_on(number: Int, earlier: [Sheet], later: [Sheet]) -> Bool {
  earlier.size <= later.size
    and every index, sheet in earlier { index == number - 1 or later[index] == sheet }
}

// Whether the sheets are as they were, and every question that was asked since is dropped.
pub spec fn is_back_to(earlier: [Sheet], later: [Sheet]) -> Bool {
  earlier.size <= later.size and every index, sheet in later {
    if index < earlier.size { sheet == earlier[index] } else { sheet.status is :dropped }
  }
}

pub proof fn going_back_restores_the_totals(earlier: [Sheet], later: [Sheet]) {
  require is_back_to(earlier, later)

  claim every podium: Int { total(later, podium) == total(earlier, podium) }

  if later.size > earlier.size {
    going_back_restores_the_totals(earlier, later[..later.size - 1])
  }
}
