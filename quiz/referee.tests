import ./board { Buzz }
import ./host { Question }

const question = Question { points: 10, penalty: 5, time: 50_000 }

fn press(podium: Size, at: Int) -> Press { Press { podium, at, stamp: 0 } }

fn reading() -> Referee {
  var referee = Referee([0, 0, 0], lockout: 5000, grace: 2000)
  referee.command(:ask(question), 0)
  referee
}

// The buzzers opened at 10,000, so the countdown ends at 60,000.
fn opened() -> Referee {
  var referee = reading()
  referee.command(:open, 10_000)
  referee
}

fn Referee.last_event(self) -> Event { @log.entries[@log.entries.size - 1].event }

test "the first press wins and stops the clock, and the next is told its margin" {
  var referee = opened()
  expect referee.judge([press(2, 20_000), press(0, 20_300)]) == [press(2, 20_000)]
  expect referee.last_event() == :won(press(2, 20_000))
  expect referee.judge([press(0, 20_300)]) == [press(0, 20_300)]
  expect referee.last_event() == :rejected(press(0, 20_300), :beaten(300))
  expect referee.game.board.time_left(999_999) == 40_000
}

test "a tie is measured from the first press, and doesn't chain on to later ones" {
  var referee = opened()
  expect referee.judge([press(2, 20_000), press(0, 20_250), press(1, 20_500)]).size == 2
  expect referee.last_event() == :tied([press(2, 20_000), press(0, 20_250)])
  expect referee.game.board.phase is :buzzed(Buzz { answering: none, .. })
}

test "a press that may have beaten the clock wins, and one that can't have doesn't tie with it" {
  var referee = opened()
  referee.pass_time(60_100)
  expect referee.judge([press(0, 60_100), press(1, 60_150)]) == [press(0, 60_100)]
  referee.judge([press(1, 60_150)])
  expect referee.log.entries.last_items(2).map(entry => entry.event)
    == [:won(press(0, 60_100)), :rejected(press(1, 60_150), :closed)]
}

test "the question ends when nobody presses in time" {
  var referee = opened()
  referee.pass_time(each(60_150, 999_999))
  expect referee.log.entries.last() == Entry { at: 60_150, question: 1, event: :time_up }
  expect referee.game.board.phase == :idle and referee.game.board.time_left(999_999) == 0
}

test "a command out of turn is logged as refused" {
  var referee = opened()
  command = each(Command.open, :ask(question))
  referee.command(command, 11_000)
  expect referee.last_event() == :refused(command, :out_of_turn)
    and referee.game.board == opened().game.board
}

test "a locked-out press neither wins nor ties, whichever side of the winner it falls" {
  var referee = reading()
  referee.judge([press(0, 9000)])
  referee.command(:open, 10_000)
  waiting = each([press(0, 11_000), press(1, 11_050)], [press(1, 11_050), press(0, 11_100)])
  for next in 0..2 { expect referee.judge(waiting[next..]) == [waiting[next]] }
  expect referee.log.entries.any(entry => entry.event == :won(press(1, 11_050)))
  expect referee.log.entries.any(entry => entry.event is :rejected(_, :locked_out(14_000)))
}

test "undoing a wrong answer takes back the penalty, the time since and a later buzz" {
  var referee = opened()
  referee.judge([press(1, 20_000)])
  before = referee.game.board
  referee.command(:wrong, 30_000)
  if each(false, true) { referee.judge([press(2, 45_000)]) }
  referee.pass_time(500_000)
  expect referee.command(:undo, 500_000)
  expect referee.game.board == before
  expect referee.log.entries.last_items(2).map(entry => entry.event)
    == [:obeyed(:undo, 40_000), :scored(1, 0)]
}

test "undoing a scrap restarts the countdown from where it was" {
  var referee = opened()
  referee.command(:scrap, 22_345)
  referee.command(:undo, 900_000)
  expect referee.game.board.time_left(900_000) == 37_655
  expect referee.game.board.time_left(900_005) == 37_650
}

test "rulings are undone latest first, across questions, until none is left" {
  var referee = opened()
  referee.judge([press(1, 20_000)])
  for command in [Command.correct, :ask(question), :open] { referee.command(command, 30_000) }
  referee.judge([press(2, 31_000)])
  referee.command(:correct, 40_000)
  expect not referee.command(:wrong, 40_000)

  expect referee.command(:undo, 50_000)
  expect referee.game.tally.scores == [0, 10, 0] and referee.game.board.time_left(50_000) == 49_000
  expect referee.command(:undo, 50_000)
  expect referee.game.tally.scores == [0, 0, 0] and referee.game.board.time_left(50_000) == 40_000
  expect not referee.command(:undo, 50_000)
}

test "a ruling that's undone from a later question, and given again, has its own stakes" {
  (ruling, score) = each((Command.correct, 10), (Command.wrong, -5))
  var referee = opened()
  referee.judge([press(1, 20_000)])
  dearer = Question { points: 20, penalty: 7, time: 9000 }
  for command in [Command.correct, :ask(dearer), :undo, ruling] {
    expect referee.command(command, 30_000)
  }

  expect referee.game.tally.scores == [0, score, 0]
}

test "an undo from a later question brings back who was tied, and who had answered wrong" {
  var referee = opened()
  referee.judge([press(0, 20_000), press(1, 20_050), press(2, 20_100)])
  for command in [Command.choose(1), :wrong, :scrap, :ask(question), :undo] {
    expect referee.command(command, 30_000)
  }

  expect referee.game.board.answered_wrong == [1]
  expect referee.game.board.phase == :buzzed(Buzz(20_000, [press(0, 20_000), press(2, 20_100)]))
}

// These podiums of three have buzzed, with 700 left on the clock.
fn buzzed(podiums: [Podium]) -> Referee {
  var referee = opened()
  referee.judge(podiums.map(podium => press(podium, 59_300)))
  referee
}

test "a correct answer scores once, and ends the question" {
  var referee = buzzed([1])
  expect referee.command(:correct, 65_000)
  expect not referee.command(:correct, 65_001)
  expect referee.game.tally.scores == [0, 10, 0] and referee.game.board.phase == :idle
}

test "a wrong answer costs the penalty, and the countdown goes on from where it stopped" {
  var referee = buzzed([1])
  expect referee.command(:wrong, 65_000)
  expect referee.game.tally.scores == [0, -5, 0] and referee.game.board.time_left(65_100) == 600
}

test "a tie waits for the host to choose one of the tied podiums" {
  var referee = buzzed([0, 2])
  expect not referee.command(each(Command.correct, :wrong, :open, :choose(1), :choose(99)), 65_000)
  expect referee.command(:choose(2), 65_000)
  expect not referee.command(:choose(0), 65_000)
  expect referee.game.board.answering() == 2
}

test "a tie passes down its podiums, and the question ends when all have been wrong" {
  var referee = buzzed([0, 1, 2])
  for command in [Command.choose(2), :wrong, :choose(0), :wrong] {
    expect referee.command(command, 65_000)
  }

  expect referee.game.board.answering() == 1
  expect referee.command(:wrong, 65_000)
  expect referee.game.board.phase == :idle and referee.game.tally.scores == [-5, -5, -5]
}

test "a new question keeps the scores, and lets everyone answer again" {
  var referee = buzzed([1])
  for command in [Command.wrong, :scrap, :ask(Question { points: 1, time: 9 })] {
    expect referee.command(command, 65_000)
  }

  expect referee.game.tally.scores == [0, -5, 0] and referee.game.board.answered_wrong.is_empty()
  expect referee.game.board.time_left(66_000) == 9
}
