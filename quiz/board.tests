// These podiums of three have buzzed, with 700 left on the clock.
fn buzzed(podiums: [Podium]) -> Board {
  Board {
    scores: [0, 0, 0],
    stakes: Question { points: 10, penalty: 5, time: 1000 },
    phase: :buzzed(Buzz(300, podiums.map(podium => Press { podium, at: 300, stamp: 0 }))),
    stopped_clock: 700,
  }
}

test "a correct answer scores once, and ends the question" {
  var board = buzzed([1])
  expect board.obey(:correct, 5000)
  expect not board.obey(:correct, 5001)
  expect board.scores == [0, 10, 0] and board.phase == :idle
}

test "a wrong answer costs the penalty, and the countdown goes on from where it stopped" {
  var board = buzzed([1])
  expect board.obey(:wrong, 5000)
  expect board.scores == [0, -5, 0] and board.time_left(5100) == 600
}

test "a tie waits for the host to choose one of the tied podiums" {
  var board = buzzed([0, 2])
  expect not board.obey(each(Command.correct, :wrong, :open, :choose(1), :choose(99)), 5000)
  expect board.obey(:choose(2), 5000)
  expect not board.obey(:choose(0), 5000)
  expect board.answering() == 2
}

test "a tie passes down its podiums, and the question ends when all have been wrong" {
  var board = buzzed([0, 1, 2])
  for command in [Command.choose(2), :wrong, :choose(0), :wrong] {
    expect board.obey(command, 5000)
  }

  expect board.answering() == 1
  expect board.obey(:wrong, 5000)
  expect board.phase == :idle and board.scores == [-5, -5, -5]
}

test "a new question keeps the scores, and lets everyone answer again" {
  var board = buzzed([1])
  for command in [Command.wrong, :scrap, :ask(Question { points: 1, time: 9 })] {
    expect board.obey(command, 5000)
  }

  expect board.scores == [0, -5, 0] and board.answered_wrong.is_empty()
  expect board.time_left(6000) == 9
}
