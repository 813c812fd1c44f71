// What the scores have to be. Only proofs use this, and it shares no logic with the tally.
import ../wire/podium { Podium }
import ./board { Board }
import ./host { Question }
import ./sheet { Answer, Appeal, Sheet }

// What a podium would have if each answer that now counts had been ruled that way at the time. A
// sheet doesn't say when it was appealed, so that can make no difference.
pub spec fn due_score(sheets: [Sheet], podium: Int, stop_at_zero: Bool) -> Int {
  claim if stop_at_zero { result >= 0 }

  last = sheets.last() else return 0
  had = due_score(sheets[..sheets.size - 1], podium, stop_at_zero)
  had + gain_from(last, podium, had, stop_at_zero)
}

// What the question with this number adds to that score.
pub spec fn due_gain(sheets: [Sheet], number: Int, podium: Int, stop_at_zero: Bool) -> Int {
  sheet = sheets.get(number - 1) else return 0
  gain_from(sheet, podium, due_score(sheets[..number - 1], podium, stop_at_zero), stop_at_zero)
}

// What a question adds to the score of a podium that had this much before it.
pub spec fn gain_from(sheet: Sheet, podium: Int, had: Int, stop_at_zero: Bool) -> Int {
  value = face_value(sheet, podium)
  if stop_at_zero and value < 0 { -min(-value, had) } else { value }
}

// What it would add if nothing were forgiven.
pub spec fn face_value(sheet: Sheet, podium: Int) -> Int {
  if sheet.status is :standing { worth(sheet.answers, sheet.stakes, podium) } else { 0 }
}

// An answer is worth the question's points or penalty, unless an earlier one is correct.
pub spec fn worth(answers: [Answer], stakes: Question, podium: Int) -> Int {
  claim result == 0 or has_answered(answers, podium)

  last = answers.last() else return 0
  earlier = answers[..answers.size - 1]
  stake = if last.is_correct { Int(stakes.points) } else { -Int(stakes.penalty) }
  counts = last.podium == podium and every answer in earlier { not answer.is_correct }
  worth(earlier, stakes, podium) + if counts { stake } else { 0 }
}

pub spec fn has_answered(answers: [Answer], podium: Int) -> Bool {
  any answer in answers { answer.podium == podium }
}

pub spec fn counts_as_wrong(sheet: Sheet, podium: Int) -> Bool {
  sheet.status is :standing and any index, answer in sheet.answers {
    answer.podium == podium and every up_to in 0..=index { not sheet.answers[up_to].is_correct }
  }
}

spec fn counts_as_correct(sheet: Sheet, podium: Int) -> Bool {
  sheet.status is :standing and any index, answer in sheet.answers {
    answer.podium == podium
      and answer.is_correct
      and every earlier in 0..index { not sheet.answers[earlier].is_correct }
  }
}

// What a podium's correct answers that count are worth.
pub spec fn points_won(sheets: [Sheet], podium: Int) -> Int {
  sheets.sum(sheet => if counts_as_correct(sheet, podium) { Int(sheet.stakes.points) } else { 0 })
}

pub spec fn are_due(scores: [Int], sheets: [Sheet], stop_at_zero: Bool) -> Bool {
  every podium, score in scores { score == due_score(sheets, podium, stop_at_zero) }
}

// Whether this is the latest question that isn't dropped, or 0 if there's none.
pub spec fn is_latest(number: Int, sheets: [Sheet]) -> Bool {
  0 <= number <= sheets.size
    and (every index in number..sheets.size { sheets[index].status is :dropped })
    and (number == 0 or sheets[number - 1].status is not :dropped)
}

// Whether the board is on the latest question, which nobody has won if it's still going on. Nobody
// who has answered it can then answer again.
pub spec fn is_current(board: Board, sheets: [Sheet]) -> Bool {
  is_latest(board.number, sheets)
    and if board.phase is not :idle {
      sheets.get(board.number - 1) is some(sheet)
        and sheet.status is :standing
        and every answer in sheet.answers {
          not answer.is_correct and is_sitting_out(board, answer.podium)
        }
    }
}

spec fn is_sitting_out(board: Board, podium: Podium) -> Bool {
  board.answered_wrong.has(podium)
    and if board.phase is :buzzed(buzz) {
      buzz.answering != podium and every press in buzz.contenders { press.podium != podium }
    }
}

// Whether this is the latest question, and still stands with no winner and no answer by the podium.
pub spec fn can_answer(sheets: [Sheet], number: Int, podium: Podium) -> Bool {
  is_latest(number, sheets)
    and sheets.get(number - 1) is some(sheet)
    and sheet.status is :standing
    and every given in sheet.answers { not given.is_correct and given.podium != podium }
}

// Whether the question still stands, and has any answer that the appeal would overturn.
pub spec fn is_open_to(sheet: Sheet, appeal: Appeal) -> Bool {
  sheet.status is :standing
    and if appeal is :allow(podium) | :disallow(podium) {
      sheet.answers.has(Answer { podium, is_correct: appeal is :disallow(_) })
    }
}

// Whether the earlier sheets are unchanged, apart from this question's.
pub spec fn differs_only_on(number: Int, earlier: [Sheet], later: [Sheet]) -> Bool {
  earlier.size <= later.size
    and every index, sheet in earlier { index == number - 1 or identical(later[index], sheet) }
}

// Whether the sheets are as they were, and every question that was asked since is dropped.
pub spec fn is_back_to(earlier: [Sheet], later: [Sheet]) -> Bool {
  earlier.size <= later.size and every index, sheet in later {
    if index < earlier.size { identical(sheet, earlier[index]) } else { sheet.status is :dropped }
  }
}

pub proof fn going_back_restores_the_scores(earlier: [Sheet], later: [Sheet], stop_at_zero: Bool) {
  require is_back_to(earlier, later)

  claim every podium: Int {
    due_score(later, podium, stop_at_zero) == due_score(earlier, podium, stop_at_zero)
  }

  if later.size > earlier.size {
    going_back_restores_the_scores(earlier, later[..later.size - 1], stop_at_zero)
  }
}

// Changing one sheet moves a score by the change in its face value. If scores stop at zero, the
// move may be smaller, but it's never the other way.
pub proof fn one_sheet_moves_a_score_by_its_stake(
  earlier: [Sheet],
  later: [Sheet],
  number: Int,
  stop_at_zero: Bool,
) {
  require 1 <= number <= earlier.size, later.size == earlier.size
  require differs_only_on(number, earlier, later)

  claim every podium: Int {
    stake = face_value(later[number - 1], podium) - face_value(earlier[number - 1], podium)
    moved = due_score(later, podium, stop_at_zero) - due_score(earlier, podium, stop_at_zero)
    if stop_at_zero { min(stake, 0) <= moved <= max(stake, 0) } else { moved == stake }
  }

  last = later.size - 1
  if number <= last {
    one_sheet_moves_a_score_by_its_stake(earlier[..last], later[..last], number, stop_at_zero)
  }
}

// A podium's first answer to the current question comes after every other that counts.
pub proof fn a_new_answer_counts_last(
  earlier: [Sheet],
  later: [Sheet],
  number: Int,
  answer: Answer,
  stop_at_zero: Bool,
) {
  require 1 <= number <= earlier.size, later.size == earlier.size
  require differs_only_on(number, earlier, later)
  require can_answer(earlier, number, answer.podium)

  spec before = earlier[number - 1]
  spec after = later[number - 1]

  require after.status is :standing, after.stakes == before.stakes
  require after.answers == before.answers + [answer]

  claim every podium: Int {
    stake = if answer.is_correct { Int(before.stakes.points) } else { -Int(before.stakes.penalty) }

    sum = due_score(earlier, podium, stop_at_zero) + if podium == answer.podium { stake } else { 0 }
    due_score(later, podium, stop_at_zero) == if stop_at_zero { max(sum, 0) } else { sum }
  }

  going_back_restores_the_scores(earlier[..number], earlier, stop_at_zero)
  going_back_restores_the_scores(later[..number], later, stop_at_zero)
}

pub proof fn a_score_is_at_most_the_points_won(sheets: [Sheet], podium: Int, stop_at_zero: Bool) {
  claim due_score(sheets, podium, stop_at_zero) <= points_won(sheets, podium)

  if sheets.last() is some(last) {
    a_score_is_at_most_the_points_won(sheets[..sheets.size - 1], podium, stop_at_zero)
  }
}
