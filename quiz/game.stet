// Carries out the host's commands, and keeps the board, the tally and the undo history in step.
import ../wire/podium { Podium }
import ../wire/scanner { Press }
import ./board { Board, Buzz }
import ./history { History }
import ./host { Command, Question, Refusal }
import ./scoring
import ./sheet { Answer, Appeal }
import ./tally { Tally }

pub type Game { pub readonly board: Board, pub readonly tally: Tally, history: History = History() }
  claim scoring.is_current(@board, @tally.sheets)
  claim @history.leads_to(@tally)

pub fn Game.new(podium_count: Size, stop_at_zero: Bool) -> Game {
  Game { board: Board { podium_count }, tally: Tally(podium_count, stop_at_zero) }
}

// Stops the clock for the presses that won the race.
pub fn Game.buzz_in(edit self, at: Int, take contenders: List<Press>) {
  proved require @board.phase is :open(_, _)
  proved require every press in contenders { not @board.answered_wrong.has(press.podium) }

  @board.stop_clock(at, :buzzed(Buzz(at, contenders)))
}

pub fn Game.run_out_of_time(edit self, now: Int) { @board.stop_clock(now, :idle) }

// Returns the number of the question that the command belongs to.
pub fn Game.obey(edit self, command: Command, now: Int) -> Size fails Refusal {
  claim if fails { identical(self, old self) }
  claim @keeps_history(old self, command, now, succeeds)

  // A countdown that this starts runs from now.
  claim if @board.phase != old @board.phase and @board.phase is :open(start, end) {
    start == now and now <= end
  }

  // As a tie passes down its podiums, margins and the grace still run from its first press.
  claim if command is not :undo and @board.phase is :buzzed(buzz) {
    old @board.phase is :buzzed(before) and buzz.at == before.at
  }

  match command {
    :ask(question) => @ask(question)
    :open => @board.open(now)
    :choose(podium) => @choose(podium, now)
    :correct | :wrong => @rule_on_answer(command is :correct, now)
    :scrap => @scrap(now)
    :allow(number, podium) => return @hear_appeal(number, :allow(podium), now)
    :disallow(number, podium) => return @hear_appeal(number, :disallow(podium), now)
    :strike(number) => return @hear_appeal(number, :strike, now)
    :undo => return @history.undo(edit @board, edit @tally, now)
  }

  @board.number
}

fn Game.ask(edit self, question: Question) fails Refusal {
  @board.ask(@tally.sheets.size + 1, question.time)
  @tally.add_question(question)
}

fn Game.choose(edit self, podium: Podium, now: Int) fails Refusal {
  before = @board
  @board.choose(podium)
  @history.save(before, @tally.snapshot(@board.number), now)
}

fn Game.scrap(edit self, now: Int) fails Refusal {
  before = @board
  @board.scrap(now)
  @history.save(before, @tally.snapshot(@board.number), now)
}

fn Game.rule_on_answer(edit self, is_correct: Bool, now: Int) fails Refusal {
  before = @board
  podium = @board.end_answer(is_correct, now)
  @history.save(before, @tally.snapshot(@board.number), now)
  @tally.add_answer(@board.number, Answer { podium, is_correct })
}

fn Game.hear_appeal(edit self, number: Int, appeal: Appeal, now: Int) -> Size fails Refusal {
  // These spare the referee's laws a long search through the tally.
  claim succeeds
    == (old @board.phase is :idle
      and (old @tally.sheets).get(number - 1) is some(sheet)
      and scoring.is_open_to(sheet, appeal))
  claim @board == Board { ..old @board, answered_wrong: @board.answered_wrong }
  claim @tally.sheets.size == old @tally.sheets.size and every index, sheet in @tally.sheets {
    before = (old @tally.sheets)[index]
    sheet.stakes == before.stakes and (index == number - 1 or identical(sheet, before))
  }

  if @board.phase is not :idle { fail :out_of_turn }
  if not 1 <= number <= @tally.sheets.size { fail :not_open_to_appeal }

  snapshot = @tally.amend(number, appeal)
  @history.save(@board, snapshot, now)
  if number == @board.number {
    @board.answered_wrong = @tally.sheets[number - 1].answered_wrong()
  }

  number
}

// Whether a command left the history as it should. A ruling adds a checkpoint, an undo takes the
// latest and goes back to it, and the rest stay as they are.
pub spec fn Game.keeps_history(
  self,
  before: Game,
  command: Command,
  now: Int,
  was_obeyed: Bool,
) -> Bool {
  earlier = before.history.checkpoints
  later = @history.checkpoints
  growth = if not was_obeyed { 0 } else if command is :undo { -1 } else { Int(command.is_ruling()) }
  later.size == earlier.size + growth
    and (every index in 0..min(later.size, earlier.size) {
      identical(later[index], earlier[index])
    })
    and (if was_obeyed and command.is_ruling() { @can_go_back_to(before, now, 0) })
    and if command is :undo and earlier.last() is some(checkpoint) {
      was_obeyed and checkpoint.is_restored_in(@board, @tally, now)
    }
}

// Whether there's a checkpoint of that game at this time, under this many later ones.
pub spec fn Game.can_go_back_to(self, before: Game, at: Int, later_rulings: Int) -> Bool {
  checkpoints = @history.checkpoints
  checkpoints.get(checkpoints.size - 1 - later_rulings) is some(checkpoint)
    and checkpoint.at == at
    and checkpoint.board == before.board
    and identical(checkpoint.snapshot.whole, before.tally)
}
