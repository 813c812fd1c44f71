import buzzer { Command, Display, Studio, millisecond, second }
import ./helpers { answer, ask, question, studio_with_question }

test "the lamps, the clock and the cues follow a question" {
  var studio = studio_with_question([0, 0, 0])
  studio.press(0, 900 * millisecond)
  expect studio.advance(950 * millisecond) == Display {
    question: 1,
    stage: :reading,
    time_left: 5 * second,
    lamps: [:locked_out, :dark, :dark],
    scores: [0, 0, 0],
    cues: [:too_early],
    refused: [],
  }

  opened = studio.advance(1100 * millisecond)
  expect opened.lamps == [:locked_out, :ready, :ready] and opened.cues == [:open]
  expect 0 <= opened.time_left - 4900 * millisecond <= studio.settle_time()

  served = studio.advance(1160 * millisecond)
  expect served.lamps == [:ready, :ready, :ready] and served.cues.is_empty()

  for podium in 1..3 { studio.press(podium, 2 * second) }
  tied = studio.advance(3 * second)
  expect tied.stage == :tied and tied.lamps == [:dark, :tied, :tied] and tied.cues == [:tie]

  studio.command(:choose(2), 3 * second)
  expect studio.advance(4 * second).lamps == [:dark, :tied, :answering]

  studio.command(:wrong, 4 * second)
  expect "{studio.advance(5 * second)}"
    == "Q1 answering 4.0 s  [dark         0] [answering    0] [wrong       -5] *wrong*"

  studio.command(:correct, 5 * second)
  ended = studio.advance(6 * second)
  expect ended.stage == :idle and ended.scores == [0, 10, -5] and ended.cues == [:correct]
}

test "running out of time sounds once, and a refused command is shown once" {
  var studio = studio_with_question()
  studio.command(:correct, 2 * second)
  display = studio.advance(7 * second)
  expect display.cues == [:open, :time_up] and display.refused == [:correct]
  expect display.time_left == 0
  expect "{display}".ends_with("*open* *time_up* (refused: correct)")
  expect studio.advance(7 * second) == Display { ..display, cues: [], refused: [] }
}

test "undoing a ruling brings back the whole display" (moment: u32) {
  var studio = studio_with_question()
  studio.press(1, second + Int(moment))
  before = studio.advance(6 * second)
  expect before.cues == [:open, :buzz]

  studio.command(each(:correct, :wrong, :scrap), 6 * second)
  studio.press(2, 6100 * millisecond)
  studio.advance(7 * second)
  studio.command(:undo, 7 * second)
  expect studio.advance(8 * second) == Display { ..before, cues: [] }
}

test "each obeyed ask takes the next number, and a dropped question's isn't used again" {
  var studio = Studio([0])
  expect "{studio.advance(second)}".starts_with("Q0 idle ")

  script = [
    (Command.ask(question), 1),
    (:ask(question), 1),
    (:scrap, 1),
    (:ask(question), 2),
    (:undo, 1),
    (:scrap, 1),
    (:ask(question), 3),
  ]
  for (command, number) in script {
    studio.command(command, studio.now)
    expect studio.advance(studio.now + second).question == number
  }

  expect studio.log().map(entry => "{entry}").filter(line => line.contains("ask")) == [
    "1.000000000 s  host: ask question 1 for +10/-5, with 5.000000000 s left",
    "2.000000000 s  host: ask for +10/-5, refused as out of turn",
    "4.000000000 s  host: ask question 2 for +10/-5, with 5.000000000 s left",
    "7.000000000 s  host: ask question 3 for +10/-5, with 5.000000000 s left",
  ]
}

test "the largest stakes add up" {
  var studio = Studio([500, 4000, 4000])
  for start in [0, 10] {
    ask(edit studio, u32.max_value(), u32.max_value(), start)
    answer(edit studio, 0, :wrong, start + 2)
    answer(edit studio, 1, :correct, start + 4)
  }

  expect studio.advance(16 * second).scores == [-8_589_934_590, 8_589_934_590, 0]
}
