// What the scores have to be. Only proofs use this, and it shares no logic with the sheets.
import ../wire/podium { Podium }
import ./board { Board, Question }
import ./sheet { Answer, Forgiven, Sheet }

// What a question adds to a podium's score.
pub spec fn gain(sheet: Sheet, podium: Int) -> Int {
  value = face_value(sheet, podium)
  forgiven = forgiven_to(sheet, podium) else return value
  if sheet.status is :dropped { return 0 }
  max(value, forgiven.points) + min(value + forgiven.penalty, 0)
}

pub spec fn forgiven_to(sheet: Sheet, podium: Int) -> Forgiven? {
  sheet.forgiven.get(try Podium.of(podium))
}

// What it would add if nothing were forgiven.
pub spec fn face_value(sheet: Sheet, podium: Int) -> Int {
  if sheet.status is :standing { worth(sheet.answers, sheet.question, podium) } else { 0 }
}

// An answer is worth the question's points or penalty, unless an earlier one is correct.
pub spec fn worth(answers: [Answer], question: Question, podium: Int) -> Int {
  last = answers.last() else return 0
  earlier = answers[..answers.size - 1]
  stake = if last.is_correct { Int(question.points) } else { -Int(question.penalty) }
  counts = last.podium == podium and every answer in earlier { not answer.is_correct }
  worth(earlier, question, podium) + if counts { stake } else { 0 }
}

pub spec fn counts_as_wrong(sheet: Sheet, podium: Int) -> Bool {
  sheet.status is :standing and any index, answer in sheet.answers {
    answer.podium == podium and every up_to in 0..=index { not sheet.answers[up_to].is_correct }
  }
}

pub spec fn counts_as_correct(sheet: Sheet, podium: Int) -> Bool {
  sheet.status is :standing
    and sheet.answers.first_where(answer => answer.is_correct)?.podium == podium
}

// What a podium would have if each answer that now counts had been ruled that way at the time. A
// sheet doesn't say when it was appealed, so that can make no difference.
pub spec fn due_score(sheets: [Sheet], podium: Int, stop_at_zero: Bool) -> Int {
  claim if stop_at_zero { result >= 0 }

  last = sheets.last() else return 0
  had = due_score(sheets[..sheets.size - 1], podium, stop_at_zero)
  had + due_gain(last, podium, had, stop_at_zero)
}

// What a question adds to the score of a podium that had this much before it.
pub spec fn due_gain(sheet: Sheet, podium: Int, had: Int, stop_at_zero: Bool) -> Int {
  value = face_value(sheet, podium)
  if stop_at_zero and value < 0 { -min(-value, had) } else { value }
}

// What a podium's correct answers that count are worth.
pub spec fn points_won(sheets: [Sheet], podium: Int) -> Int {
  sheets.sum(sheet => if counts_as_correct(sheet, podium) { Int(sheet.question.points) } else { 0 })
}

pub spec fn total(sheets: [Sheet], podium: Int) -> Int { sheets.sum(sheet => gain(sheet, podium)) }

pub spec fn adds_up(scores: [Int], sheets: [Sheet]) -> Bool {
  every podium, score in scores { score == total(sheets, podium) }
}

// With the setting on, no score is below 0. With it off, nothing has been forgiven.
pub spec fn follows_setting(stop_at_zero: Bool, scores: [Int], sheets: [Sheet]) -> Bool {
  if stop_at_zero {
    every score in scores { score >= 0 }
  } else {
    every sheet in sheets { sheet.forgiven.is_empty() }
  }
}

// Whether the board is on the latest question that isn't dropped, which nobody has won if it's
// still going on. Nor has it then forgiven anyone who may yet answer.
pub spec fn is_current(board: Board, sheets: [Sheet]) -> Bool {
  board.number <= sheets.size
    and (every index in board.number..sheets.size { sheets[index].status is :dropped })
    and (board.number == 0 or sheets[board.number - 1].status is not :dropped)
    and if board.phase is not :idle {
      sheets.get(board.number - 1) is some(sheet)
        and sheet.status is :standing
        and sheet.question == board.question
        and (every answer in sheet.answers { not answer.is_correct })
        and every podium, _ in sheet.forgiven { is_sitting_out(board, podium) }
    }
}

spec fn is_sitting_out(board: Board, podium: Podium) -> Bool {
  board.answered_wrong.has(podium)
    and if board.phase is :buzzed(buzz) {
      buzz.answering != podium and every press in buzz.contenders { press.podium != podium }
    }
}

// Whether the earlier sheets are unchanged, apart from this question's.
pub spec fn differs_only_on(number: Int, earlier: [Sheet], later: [Sheet]) -> Bool {
  earlier.size <= later.size
    and every index, sheet in earlier { index == number - 1 or identical(later[index], sheet) }
}

// Whether the sheets are as they were, and every question that was asked since is dropped.
pub spec fn is_back_to(earlier: [Sheet], later: [Sheet]) -> Bool {
  earlier.size <= later.size and every index, sheet in later {
    if index < earlier.size { identical(sheet, earlier[index]) } else { sheet.status is :dropped }
  }
}

pub proof fn going_back_restores_the_totals(earlier: [Sheet], later: [Sheet]) {
  require is_back_to(earlier, later)

  claim every podium: Int { total(later, podium) == total(earlier, podium) }

  if later.size > earlier.size {
    going_back_restores_the_totals(earlier, later[..later.size - 1])
  }
}
