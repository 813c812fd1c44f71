// The laws of commands, time, undo and lockouts, in terms of measured times. Each is proved of
// every Referee, by making the real calls on it. Nothing imports this file, which is here for its
// proofs.
import ./quiz/board { Board }
import ./quiz/evidence { presses_in }
import ./quiz/fairness
import ./quiz/game { Game }
import ./quiz/host { Command, Question }
import ./quiz/referee { Referee }
import ./quiz/scoring
import ./quiz/sheet { Answer, Sheet }
import ./wire/podium { Podium }
import ./wire/scanner { Press }
import ./wire/timing { Nanos }

// Everything that can be done to a referee.
pub type Step = command(Command, Int) | judge(List<Press>) | pass_time(Int)

// Returns true if the step was a command that was obeyed.
fn take_step(edit referee: Referee, step: Step) -> ignorable Bool {
  match step {
    :command(command, now) => return referee.command(command, now)
    :judge(waiting) => referee.judge(waiting)
    :pass_time(now) => referee.pass_time(now)
  }

  false
}

// The sheet of a question that was asked, and is neither dropped nor struck.
spec fn appealable(referee: Referee, number: Int) -> Sheet? {
  sheet = try referee.game.tally.sheets.get(number - 1)
  if sheet.status is :standing { sheet } else { none }
}

// Each command is obeyed at just its own stage, and leads on to the next. Undo has its own law.
pub fn commands_take_turns(edit referee: Referee, command: Command, now: Int) -> Bool {
  spec before = old referee.game.board

  claim result == match command {
    :ask(_) => before.phase is :idle
    :open => before.phase is :reading
    :choose(podium) => before.phase is :buzzed(buzz)
      and buzz.answering is none
      and any press in buzz.contenders { press.podium == podium }
    :correct | :wrong => before.answering() is not none
    :scrap => before.phase is not :idle
    :allow(number, podium) | :disallow(number, podium) => before.phase is :idle
      and appealable(old referee, number) is some(sheet)
      and sheet.answers.has(Answer { podium, is_correct: command is :disallow(_, _) })
    :strike(number) => before.phase is :idle and appealable(old referee, number) is not none
    :undo => result
  }

  claim result or (referee.game.board == before and referee.game.tally == old referee.game.tally)
  claim if result {
    match command {
      :ask(_) => referee.game.board.phase is :reading
      :open => referee.game.board.phase is :open(_, _)
      :choose(podium) => referee.game.board.answering() == podium
      :correct | :scrap | :allow(_, _) | :disallow(_, _) | :strike(_) =>
        referee.game.board.phase is :idle
      :wrong => referee.game.board.answering() != before.answering()
      :undo => true
    }
  }

  claim if result and referee.game.board.phase is :open(opened_at, _) { opened_at == now }

  referee.command(command, now)
}

// What the current question is for. Before the first, nothing is at stake.
spec fn stakes_of(game: Game) -> Question {
  game.tally.sheets.get(game.board.number - 1)?.stakes else Question { points: 0, time: 0 }
}

// Appeals and undos aside, only the answering podium gains or loses, and only by the question's
// stakes. If scores stop at zero, it loses no more than it has.
pub fn only_an_answer_scores(edit referee: Referee, command: Command, now: Int) -> Bool {
  spec before = old referee.game
  spec stakes = stakes_of(before)

  claim if command is not :undo and (not result or command.appealed() is none) {
    scores = referee.game.tally.scores
    scores.size == before.tally.scores.size and every podium, had in before.tally.scores {
      scores[podium] - had == match command {
        _ if before.board.answering() != podium => 0
        :correct => Int(stakes.points)
        :wrong if referee.game.tally.stop_at_zero => -min(Int(stakes.penalty), had)
        :wrong => -Int(stakes.penalty)
        else => 0
      }
    }
  }

  referee.command(command, now)
}

// Undos aside, what an ask sets up lasts until the next.
pub fn only_an_ask_starts_a_question(edit referee: Referee, command: Command, now: Int) -> Bool {
  spec before = old referee.game

  // Each ask takes a number that no question has had.
  claim if result and command is :ask(_) {
    referee.game.board.number == referee.game.tally.sheets.size
      and referee.game.tally.sheets.size == before.tally.sheets.size + 1
  } else {
    referee.game.tally.sheets.size == before.tally.sheets.size
  }

  // A question's stakes stand, as do its wrong answers unless it's appealed.
  claim if result and command is :ask(question) {
    stakes_of(referee.game) == question and referee.game.board.answered_wrong.is_empty()
  } else if command is not :undo {
    stakes_of(referee.game) == stakes_of(before) and every podium: Podium {
      is_ruled_wrong = command is :wrong and before.board.answering() == podium
      (result and command.appealed() == referee.game.board.number)
        or referee.game.board.answered_wrong.has(podium)
          == (before.board.answered_wrong.has(podium) or is_ruled_wrong)
    }
  }

  // A question starts with its whole time, and no other command moves the countdown.
  claim if result and command is :ask(question) {
    referee.game.board.time_left(now) == question.time
  } else if command is not :undo {
    referee.game.board.time_left(now) == before.board.time_left(now)
  }

  referee.command(command, now)
}

// An obeyed appeal does what it says to its own question, and leaves the rest of the show alone.
// The scores and gains follow from the sheets, so later wrong answers may still cost more or less.
pub fn an_appeal_amends_only_its_own_sheet(
  edit referee: Referee,
  appeal: Command,
  number: Int,
  now: Int,
) -> Bool {
  require appeal is :allow(named, _) | :disallow(named, _) | :strike(named) and named == number

  spec before = old referee.game

  claim referee.game.tally.sheets.size == before.tally.sheets.size
    and every index, sheet in referee.game.tally.sheets {
      index == number - 1 or sheet == before.tally.sheets[index]
    }

  claim (old referee.log.entries).is_prefix_of(referee.log.entries)
    and presses_in(referee.log.entries) == presses_in(old referee.log.entries)
  claim referee.locked_until == old referee.locked_until
  claim referee.game.board
    == Board { ..before.board, answered_wrong: referee.game.board.answered_wrong }

  claim if result {
    is_amended(before.tally.sheets[number - 1], appeal, referee.game.tally.sheets[number - 1])
  }

  claim if result and number == before.board.number {
    every podium: Podium {
      referee.game.board.answered_wrong.has(podium)
        == scoring.counts_as_wrong(referee.game.tally.sheets[number - 1], podium)
    }
  } else {
    referee.game.board.answered_wrong == before.board.answered_wrong
  }

  referee.command(appeal, now)
}

spec fn is_amended(before: Sheet, appeal: Command, after: Sheet) -> Bool {
  if appeal is :allow(_, podium) | :disallow(_, podium) {
    is_correct = appeal is :allow(_, _)
    after.stakes == before.stakes
      and after.status == before.status
      and after.answers.size == before.answers.size
      and before.answers.find(Answer { podium, is_correct: not is_correct }) is some(appealed)
      and every index, answer in after.answers {
        answer
          == if index == appealed { Answer { podium, is_correct } } else { before.answers[index] }
      }
  } else {
    after.stakes == before.stakes and after.status is :struck and after.answers == before.answers
  }
}

// An appeal moves a score no further than it would if nothing were forgiven, and never the other
// way. So a podium whose answer is worth what it was isn't made to pay what it was let off.
pub fn an_appeal_moves_no_more_than_is_at_stake(
  edit referee: Referee,
  appeal: Command,
  number: Int,
  podium: Podium,
  now: Int,
) -> Bool {
  require appeal is :allow(named, _) | :disallow(named, _) | :strike(named) and named == number
  require 1 <= number <= referee.game.tally.sheets.size, podium < referee.game.tally.scores.size

  spec before = (old referee).game.tally.sheets[number - 1]
  spec had = (old referee).game.tally.scores[podium]

  claim if result {
    at_stake = scoring.face_value(referee.game.tally.sheets[number - 1], podium)
      - scoring.face_value(before, podium)
    min(at_stake, 0) <= referee.game.tally.scores[podium] - had <= max(at_stake, 0)
  }

  was_obeyed = an_appeal_amends_only_its_own_sheet(edit referee, appeal, number, now)
  proof scoring.one_sheet_moves_a_score_by_its_stake(
    old referee.game.tally.sheets,
    referee.game.tally.sheets,
    number,
    referee.game.tally.stop_at_zero,
  )
  was_obeyed
}

// The countdown runs in real time to the deadline while the buzzers are open, and otherwise stands.
pub proof fn the_countdown_runs_only_while_open(board: Board, now: Nanos, later: Nanos) {
  require now <= later

  claim if board.phase is :open(_, deadline) {
    board.time_left(later) == max(board.time_left(now) - (later - now), 0)
      and (board.time_left(now) > 0) == (now < deadline)
  } else {
    board.time_left(later) == board.time_left(now)
  }
}

// Whether two boards differ in nothing but when a running countdown started and ends.
fn is_same_but_for_countdown(board: Board, other: Board) -> Bool {
  are_both_open = board.phase is :open(_, _) and other.phase is :open(_, _)
  board == if are_both_open { Board { ..other, phase: board.phase } } else { other }
}

fn can_be_undone(command: Command) -> Bool { command is not :ask(_) | :open | :undo }

// Whatever follows a ruling, including other rulings that are undone first, its own undo is obeyed.
// It brings back the time that was left, the scores and the whole board: the question, and who was
// answering, tied or already wrong. Each question's sheet is as it was, or else is new and dropped.
pub fn undo_is_exact(edit referee: Referee, ruling: Command, at: Int, steps: [Step]) -> Bool {
  require can_be_undone(ruling)

  claim result

  before = referee.game
  if not referee.command(ruling, at) {
    return referee.game.board == before.board and referee.game.tally == before.tally
  }

  var later_rulings = 0
  for step in steps {
    invariant referee.game.can_go_back_to(before, at, later_rulings)

    was_obeyed = take_step(edit referee, step)
    if step is :command(:undo, now) {
      if later_rulings == 0 {
        return was_obeyed
          and is_same_but_for_countdown(referee.game.board, before.board)
          and referee.game.board.time_left(now) == before.board.time_left(at)
          and referee.game.tally.scores == before.tally.scores
          and referee.game.tally.sheets[..before.tally.sheets.size] == before.tally.sheets
          and referee.game.tally.sheets[before.tally.sheets.size..].all(
            sheet => sheet.status is :dropped
          )
      }

      later_rulings -= 1
    } else if was_obeyed and step is :command(command, _) and can_be_undone(command) {
      later_rulings += 1
    }
  }

  true
}

// Whatever follows an early press, its podium isn't eligible until the whole lockout has passed,
// even if the next press is measured 150 ns late.
//
// The studio's `a_lockout_is_served_in_full` and `the_log_is_fair` don't cover this. They're about
// presses that were logged, and take each turn's word for how the board stood. This goes by the
// real board and lockouts, so it would also catch a referee that noted the wrong board in a turn.
pub fn lockout_is_served(edit referee: Referee, early: Press, steps: [Step], next: Press) -> Bool {
  proved require fairness.is_early(early, referee.game.board, referee.grace)
  require next.podium == early.podium, next.at - 150 < early.at + referee.lockout
  require every step in steps {
    if step is :judge(waiting) { waiting.size > 0 and waiting[0].at >= early.at }
  }

  claim result

  referee.judge([early])
  for step in steps {
    invariant referee.locked_until[early.podium] is some(end) and end >= early.at + referee.lockout

    take_step(edit referee, step)
  }

  referee.rejection(next) is not none
}

// A press that only lost the race, within the grace, changes no turn, score or lockout.
pub fn losing_a_race_costs_nothing(edit referee: Referee, race: [Press], loser: Press) -> Bool {
  require race.size > 0, referee.rejection(race[0]) is none
  require loser.at < race[0].at + referee.grace

  claim result

  referee.judge(race)
  before = referee
  referee.judge([loser])
  referee.game.board == before.game.board
    and referee.game.tally == before.game.tally
    and referee.locked_until == before.locked_until
}
