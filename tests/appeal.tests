import buzzer { Command, millisecond, second }
import ./helpers { last_lines, question, record, rule, two_questions }

test "allowing an earlier answer moves that question's points, and no other's" {
  var studio = two_questions()
  display = rule(edit studio, :allow(1, 0), 20)
  expect last_lines(studio, 3) == [
    "host: allow podium 0 on question 1, with 2.999999700 s left",
    "podium 0 now has 10",
    "podium 1 now has 20",
  ]
  expect display.cues == [:appeal] and display.lamps == [:dark, :dark, :wrong]
  expect display.question == 2
  expect record(studio, 1).gains == [10, 0, 0] and record(studio, 2).gains == [0, 20, -10]

  expect rule(edit studio, :allow(1, 0), 21).cues.is_empty()
  expect last_lines(studio) == ["host: allow podium 0 on question 1, refused as not open to appeal"]
}

test "an answer that doesn't count can be appealed, and counts again once none before it is correct" {
  var studio = two_questions()
  rule(edit studio, :allow(1, 0), 20)
  unchanged = rule(edit studio, :disallow(1, 1), 21)
  expect unchanged.cues == [:appeal] and unchanged.scores == [10, 20, -10]
  expect rule(edit studio, :disallow(1, 0), 22).scores == [-5, 15, -10]
  expect record(studio, 1).gains == [-5, -5, 0]
}

test "disallowing the current question's answer lights its lamp, and doesn't reopen the buzzers" {
  var studio = two_questions()
  display = rule(edit studio, :disallow(2, 1), 20)
  expect last_lines(studio, 2)
    == ["host: disallow podium 1 on question 2, with 2.999999700 s left", "podium 1 now has 0"]
  expect display.scores == [-5, 0, -10] and display.lamps == [:dark, :wrong, :wrong]
  expect display.stage == :idle and display.cues == [:appeal]
}

test "a strike gives back points and penalties, and is undone in its turn" {
  var studio = two_questions()
  struck = rule(edit studio, :strike(2), 20)
  expect last_lines(studio, 3) == [
    "host: strike question 2, with 2.999999700 s left",
    "podium 1 now has 10",
    "podium 2 now has 0",
  ]
  expect struck.scores == [-5, 10, 0] and struck.lamps == [:dark, :dark, :dark]
  expect struck.cues == [:appeal]
  expect record(studio, 2).status == :struck and record(studio, 2).gains == [0, 0, 0]

  appeal = each(Command.allow(2, 2), :disallow(2, 1), :strike(2))
  expect rule(edit studio, appeal, 21).refused == [appeal]
  expect last_lines(studio)[0].ends_with("question 2, refused as not open to appeal")

  undone = rule(edit studio, :undo, 22)
  expect undone.scores == [-5, 30, -10] and undone.lamps == [:dark, :dark, :wrong]
  expect undone.cues.is_empty() and record(studio, 2).status == :standing

  answering = rule(edit studio, :undo, 23)
  expect answering.lamps == [:dark, :answering, :wrong] and answering.time_left == 2_999_999_700
  expect record(studio, 2).gains == [0, 0, -10]
}

test "striking a timed-out question with no answers is still a ruling" {
  var studio = two_questions()
  rule(edit studio, :ask(question), 20)
  rule(edit studio, :open, 21)
  expect rule(edit studio, :strike(3), 27).cues == [:time_up, :appeal]
  expect last_lines(studio) == ["host: strike question 3, with 0.000000000 s left"]

  undone = rule(edit studio, :undo, 28)
  expect undone.question == 3 and undone.stage == :idle and undone.scores == [-5, 30, -10]
  expect record(studio, 3).status == :standing
}

test "during a question, even an appeal on no question is refused as out of turn" {
  var studio = two_questions()
  rule(edit studio, :ask(question), 20)
  number = each(0, 1, 3, 9)
  expect "{rule(edit studio, :strike(number), 21)}".ends_with("(refused: strike({number}))")
  expect last_lines(studio) == ["host: strike question {number}, refused as out of turn"]
}

test "undoing an appeal drops the question since, and goes in the appealed question's record" {
  var studio = two_questions()
  rule(edit studio, :allow(1, 0), 20)
  rule(edit studio, :ask(question), 21)
  rule(edit studio, :strike(1), 22)
  expect last_lines(studio) == ["host: strike question 1, refused as out of turn"]

  undone = rule(edit studio, :undo, 23)
  expect undone.scores == [-5, 30, -10] and undone.question == 2
  rule(edit studio, :strike(3), 24)
  expect rule(edit studio, :ask(question), 25).question == 4

  expect [1, 2, 3].map(number => record(studio, number).entries.size) == [14, 9, 2]
  expect record(studio, 1).entries.last_items(3).map(entry => entry.event)
    == [:obeyed(:undo, 2_999_999_700), :scored(0, -5), :scored(1, 30)]
  expect "{record(studio, 2).entries[8]}"
    == "24.000000000 s  host: strike question 3, refused as not open to appeal"
  expect record(studio, 3).status == :dropped and record(studio, 3).gains == [0, 0, 0]
}

test "a scrapped tie's answers count in the order they were ruled, and an unruled one isn't open" {
  var studio = two_questions()
  rule(edit studio, :ask(question), 20)
  rule(edit studio, :open, 21)
  for podium in [0, 2] { studio.press(podium, 22 * second) }
  rule(edit studio, :choose(2), 23)
  rule(edit studio, :wrong, 24)
  rule(edit studio, :wrong, 25)
  studio.press(1, 26 * second)
  expect rule(edit studio, :scrap, 27).scores == [-10, 30, -15]
  expect record(studio, 3).status == :standing

  rule(edit studio, :allow(3, 1), 28)
  expect last_lines(studio) == ["host: allow podium 1 on question 3, refused as not open to appeal"]
  allowed = rule(edit studio, :allow(3, 2), 29)
  expect allowed.scores == [-5, 30, 0] and allowed.lamps == [:dark, :dark, :dark]
}

test "a question that was never asked, or a podium with no such answer, isn't open to appeal" {
  var studio = two_questions(stray_press_at: 6 * second)
  appeals = [
    Command.strike(3),
    :allow(1, 7),
    :strike(0),
    :strike(Int.min_value()),
    :allow(1, 1),
    :allow(1, 2),
    :disallow(1, 0),
    :disallow(Int.max_value(), 1),
  ]
  for index, appeal in appeals {
    display = rule(edit studio, appeal, 20 + index)
    expect display.refused == [appeal] and display.scores == [-5, 30, -10]
    expect studio.log().last()?.event == :refused(appeal, :not_open_to_appeal)
  }

  // None of those was a ruling.
  expect rule(edit studio, :undo, 30).stage == :answering
}

test "a lockout outlasts an appeal on its question, and the appeal's undo" {
  var studio = two_questions()
  studio.command(:ask(question), 20 * second)
  studio.press(0, 20_010 * millisecond)
  for command in [Command.scrap, :strike(3)] { studio.command(command, 20_020 * millisecond) }
  if each(false, true) { studio.command(:undo, 20_030 * millisecond) }
  expect studio.advance(20_260 * millisecond).lamps == [:locked_out, :dark, :dark]
}
