// Works out scores and gains from the sheets.
//
// If scores stop at zero, what a wrong answer costs depends on every question before it. So that's
// never stored, where an appeal could leave it out of date. The show is added up again instead.
import ./scoring
import ./sheet { Sheet }

// The scores after these questions, in a show that stops at zero.
pub fn scores_stopping_at_zero(sheets: [Sheet], podium_count: Size) -> List<Int> {
  claim result.size == podium_count and scoring.are_due(result, sheets, true)

  var scores = List.filled(podium_count, 0)
  for sheet in sheets {
    sheet.add_face_values(edit scores)
    forgive_debts(sheet, edit scores)
  }

  scores
}

// Brings each score that this question took below 0 back up to 0. It looks only at the podiums that
// answered, since going through them all for every question of a long show would take too long.
fn forgive_debts(sheet: Sheet, edit scores: [Int]) {
  claim every podium, score in scores {
    before = (old scores)[podium]
    score == if scoring.has_answered(sheet.answers, podium) { max(before, 0) } else { before }
  }

  for answer in sheet.answers { scores[answer.podium] = max(scores[answer.podium], 0) }
}

// Moves the scores by the change in one question's face values. That's all that an appeal does if
// scores don't stop at zero.
pub fn exchange_face_values(edit scores: [Int], before: Sheet, after: Sheet) {
  claim every podium, score in scores {
    score - (old scores)[podium]
      == scoring.face_value(after, podium) - scoring.face_value(before, podium)
  }

  for podium, value in before.face_values(scores.size) { scores[podium] -= value }
  after.add_face_values(edit scores)
}

// What a question adds to each podium's score.
pub fn gains(sheets: [Sheet], number: Int, podium_count: Size, stop_at_zero: Bool) -> List<Int> {
  require 1 <= number <= sheets.size

  claim result.size == podium_count and every podium, gain in result {
    had = scoring.due_score(sheets[..number - 1], podium, stop_at_zero)
    gain == scoring.due_gain(sheets[number - 1], podium, had, stop_at_zero)
  }

  face_values = sheets[number - 1].face_values(podium_count)
  if not stop_at_zero { return face_values }

  scores_before = scores_stopping_at_zero(sheets[..number - 1], podium_count)
  List.filled_by(podium_count, podium => max(face_values[podium], -scores_before[podium]))
}
