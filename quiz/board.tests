// These podiums of three have buzzed, with 700 left on the clock.
fn buzzed(podiums: [Podium]) -> Board {
  Board {
    scores: [0, 0, 0],
    stakes: Question { points: 10, penalty: 5, time: 1000 },
    phase: :buzzed(Buzz(300, podiums.map(podium => Press { podium, at: 300, stamp: 0 }))),
    stopped_clock: 700,
  }
}

test "a correct answer scores once, and ends the question" {
  var board = buzzed([1])
  expect board.end_answer(true, 5000) == 1
  expect board.end_answer(true, 5001) fails :out_of_turn
  expect board.scores == [0, 10, 0] and board.phase == :idle
}

test "a wrong answer costs the penalty, and the countdown goes on from where it stopped" {
  var board = buzzed([1])
  expect board.end_answer(false, 5000) == 1
  expect board.scores == [0, -5, 0] and board.time_left(5100) == 600
}

test "a tie waits for the host to choose one of the tied podiums" {
  var board = buzzed([0, 2])
  expect board.end_answer(each(true, false), 5000) fails :out_of_turn
  expect board.open(5000) fails :out_of_turn
  expect board.choose(each(1, 99)) fails :out_of_turn
  board.choose(2)
  expect board.choose(0) fails :out_of_turn
  expect board.answering() == 2
}

test "a tie passes down its podiums, and the question ends when all have been wrong" {
  var board = buzzed([0, 1, 2])
  for podium in [2, 0] {
    board.choose(podium)
    expect board.end_answer(false, 5000) == podium
  }

  expect board.answering() == 1
  expect board.end_answer(false, 5000) == 1
  expect board.phase == :idle and board.scores == [-5, -5, -5]
}

test "a new question keeps the scores, and lets everyone answer again" {
  var board = buzzed([1])
  expect board.end_answer(false, 5000) == 1
  board.scrap(5000)
  board.ask(2, Question { points: 1, time: 9 })
  expect board.scores == [0, -5, 0] and board.answered_wrong.is_empty()
  expect board.time_left(6000) == 9
}
