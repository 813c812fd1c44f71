import buzzer { Command, Display, Studio, second }
import ./helpers { question, record, two_questions }

// Gives a command at a whole second, and returns the display half a second later.
fn rule(edit studio: Studio, command: Command, at_second: Int) -> ignorable Display {
  studio.command(command, at_second * second)
  studio.advance(at_second * second + second / 2)
}

// The log's last lines, without their times.
fn last_lines(studio: Studio, count: Size = 1) -> List<Text> {
  studio.log().last_items(count).map(entry => {
    line = "{entry}"
    copy (line.cut_text(" s  ").1 else panic("a line begins with its time"))
  })
}

test "a strike gives back points and penalties, and is undone in its turn" {
  var studio = two_questions()
  struck = rule(edit studio, :strike(2), 20)
  expect last_lines(studio, 3) == [
    "host: strike question 2, with 2.999999700 s left",
    "podium 1 now has 10",
    "podium 2 now has 0",
  ]
  expect struck.scores == [-5, 10, 0] and struck.lamps == [:dark, :dark, :dark]
  expect struck.cues == [:appeal]
  expect record(studio, 2).status == :struck and record(studio, 2).gains == [0, 0, 0]

  expect rule(edit studio, :strike(2), 21).refused == [:strike(2)]
  expect last_lines(studio)[0].ends_with("question 2, refused as not open to appeal")

  undone = rule(edit studio, :undo, 22)
  expect undone.scores == [-5, 30, -10] and undone.lamps == [:dark, :dark, :wrong]
  expect undone.cues.is_empty() and record(studio, 2).status == :standing

  answering = rule(edit studio, :undo, 23)
  expect answering.lamps == [:dark, :answering, :wrong] and answering.time_left == 2_999_999_700
  expect record(studio, 2).gains == [0, 0, -10]
}

test "striking a timed-out question with no answers is still a ruling" {
  var studio = two_questions()
  rule(edit studio, :ask(question), 20)
  rule(edit studio, :open, 21)
  expect rule(edit studio, :strike(3), 27).cues == [:time_up, :appeal]
  expect last_lines(studio) == ["host: strike question 3, with 0.000000000 s left"]

  undone = rule(edit studio, :undo, 28)
  expect undone.question == 3 and undone.stage == :idle and undone.scores == [-5, 30, -10]
  expect record(studio, 3).status == :standing
}

test "during a question, even an appeal on no question is refused as out of turn" {
  var studio = two_questions()
  rule(edit studio, :ask(question), 20)
  number = each(0, 1, 3, 9)
  expect "{rule(edit studio, :strike(number), 21)}".ends_with("(refused: strike({number}))")
  expect last_lines(studio) == ["host: strike question {number}, refused as out of turn"]
}
