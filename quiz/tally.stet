// Keeps the scores. This is the only running code that knows what an answer gains or costs.
import ./host { Question, Refusal }
import ./scoring
import ./sheet { Answer, Appeal, Sheet }

pub type Tally {
  pub readonly stop_at_zero: Bool,
  pub readonly scores: List<Int>,

  // Each question's sheet. Question 1's comes first.
  pub readonly sheets: List<Sheet> = [],
}
  // Each score is as if every answer had been ruled as it now stands.
  claim scoring.are_due(@scores, @sheets, @stop_at_zero)

pub fn Tally.new(podium_count: Size, stop_at_zero: Bool) -> Tally {
  Tally { stop_at_zero, scores: List.filled(podium_count, 0) }
}

// What a podium has after an answer that counts. Every score and gain comes from this rule.
fn score_after(had: Int, answer: Answer, stakes: Question, stop_at_zero: Bool) -> Int {
  if answer.is_correct { return had + stakes.points }

  // If scores stop at zero, whatever the podium can't pay is forgiven.
  penalty = Int(stakes.penalty)
  had - if stop_at_zero { min(penalty, had) } else { penalty }
}

// The scores that these questions would leave, if they were the whole show.
fn add_up(sheets: [Sheet], podium_count: Size, stop_at_zero: Bool) -> List<Int> {
  claim result.size == podium_count and scoring.are_due(result, sheets, stop_at_zero)

  var scores = List.filled(podium_count, 0)
  for sheet in sheets { add_sheet(edit scores, sheet, stop_at_zero) }
  scores
}

fn add_sheet(edit scores: [Int], sheet: Sheet, stop_at_zero: Bool) {
  claim every podium, score in scores {
    had = (old scores)[podium]
    if had >= 0 or not stop_at_zero {
      score == had + scoring.gain_from(sheet, podium, had, stop_at_zero)
    }
  }

  for index, answer in sheet.answers_that_count() {
    // The prover can find this for itself, but only by a long search.
    invariant every podium, score in scores {
      had = (old scores)[podium]
      sum = had + scoring.worth(sheet.answers[..index], sheet.stakes, podium)
      if not stop_at_zero { score == sum } else if had >= 0 { score == max(sum, 0) }
    }

    scores[answer.podium] = score_after(scores[answer.podium], answer, sheet.stakes, stop_at_zero)
  }
}

// This is the reverse of `add_sheet`, if scores don't stop at zero.
fn take_back_sheet(edit scores: [Int], sheet: Sheet) {
  claim every podium, score in scores {
    score == (old scores)[podium] - scoring.face_value(sheet, podium)
  }

  for index, answer in sheet.answers_that_count() {
    invariant every podium, score in scores {
      score == (old scores)[podium] - scoring.worth(sheet.answers[..index], sheet.stakes, podium)
    }

    scores[answer.podium] -= score_after(0, answer, sheet.stakes, stop_at_zero: false)
  }
}

// What a question now adds to each podium's score. That's never stored, since an appeal on an
// earlier question could leave it out of date.
pub fn Tally.gains(self, number: Int) -> List<Int> {
  require 1 <= number <= @sheets.size

  claim result.size == @scores.size and every podium, gain in result {
    gain == scoring.due_gain(@sheets, number, podium, @stop_at_zero)
  }

  // Earlier questions only matter if scores stop at zero.
  if not @stop_at_zero {
    return add_up(@sheets[number - 1..number], @scores.size, false)
  }

  before = add_up(@sheets[..number - 1], @scores.size, @stop_at_zero)
  var gains = copy before
  add_sheet(edit gains, @sheets[number - 1], @stop_at_zero)
  for podium, had in before { gains[podium] -= had }
  gains
}

pub fn Tally.add_question(edit self, stakes: Question) { @sheets.push(Sheet(stakes)) }

// Scores an answer to the question that's going on, which comes after every other that counts.
pub fn Tally.add_answer(edit self, number: Size, answer: Answer) {
  proved require scoring.can_answer(@sheets, number, answer.podium)

  edit sheet = @sheets[number - 1]
  sheet.add_answer(answer)
  @scores[answer.podium] = score_after(@scores[answer.podium], answer, sheet.stakes, @stop_at_zero)
  proof scoring.a_new_answer_counts_last(old @sheets, @sheets, number, answer, @stop_at_zero)
}

// Amends a question's sheet and the scores, and returns a snapshot of how they were.
pub fn Tally.amend(edit self, number: Size, appeal: Appeal) -> Snapshot fails Refusal {
  before = @snapshot(number)
  @sheets[number - 1].amend(appeal)
  if @stop_at_zero {
    // Any later wrong answer may now cost more or less, so the whole show is added up again.
    @scores = add_up(@sheets, @scores.size, @stop_at_zero)
  } else {
    // That would be right here too, but no other question's gains can change, and this is quicker.
    take_back_sheet(edit @scores, before.sheet)
    add_sheet(edit @scores, @sheets[number - 1], @stop_at_zero)
    proof scoring.one_sheet_moves_a_score_by_its_stake(old @sheets, @sheets, number, false)
  }

  before
}

// As much of a tally as a ruling on one question can change.
pub type Snapshot {
  pub readonly number: Size,
  sheet: Sheet,
  scores: List<Int>,

  // The tally that it was taken of.
  pub readonly whole: ProofOnly<Tally>,
}
  claim @scores == @whole.scores
  claim @whole.sheets.get(@number - 1) is some(sheet) and identical(sheet, @sheet)

pub fn Tally.snapshot(self, number: Size) -> Snapshot {
  Snapshot { number, sheet: @sheets[number - 1], scores: @scores, whole: proof_only(self) }
}

// Whether a later tally has changed in no way that the snapshot can't put back.
pub spec fn Snapshot.can_restore(self, later: Tally) -> Bool {
  @whole.stop_at_zero == later.stop_at_zero
    and scoring.differs_only_on(@number, @whole.sheets, later.sheets)
}

// Goes back to a snapshot, and drops the questions after `last_kept`, up to the current one.
pub fn Tally.restore(edit self, take snapshot: Snapshot, last_kept: Size, current: Size) {
  proved require snapshot.can_restore(self)
  proved require scoring.is_latest(last_kept, snapshot.whole.sheets),
    scoring.is_latest(current, @sheets)

  claim scoring.is_back_to(snapshot.whole.sheets, @sheets) and @scores == snapshot.whole.scores

  spec earlier = snapshot.whole.sheets
  for index in last_kept..current {
    invariant @sheets.size == old @sheets.size and every place, sheet in @sheets {
      before = (old @sheets)[place]
      sheet.stakes == before.stakes
        and sheet.answers == before.answers
        and sheet.status == if last_kept <= place < index { :dropped } else { before.status }
    }

    @sheets[index].mark_dropped()
  }

  @sheets[snapshot.number - 1] = snapshot.sheet
  @scores = snapshot.scores
  proof scoring.going_back_restores_the_scores(earlier, @sheets, @stop_at_zero)
}
