import buzzer { Command, Studio, millisecond, second }
import ./helpers { question, record, rule, two_questions }

test "a record runs from its ask to the last entry before the next" {
  var studio = two_questions(stray_press_at: 6 * second)
  first = record(studio, 1)
  expect first.status == :standing and first.gains == [-5, 10, 0]
  expect first.entries == studio.log()[3..12]
  expect "{first.entries[0]}".ends_with("host: ask question 1 for +10/-5, with 5.000000000 s left")
  expect first.entries[8].event is :rejected(press, :closed) and press.podium == 2
  expect record(studio, 2).gains == [0, 20, -10]
}

test "a number that no question has had has no record" {
  expect two_questions().record(each(0, 3, -1, Int.min_value(), Int.max_value())) is none
}

test "a question has no record until its ask is settled" {
  var studio = two_questions()
  studio.command(:ask(question), 20 * second)
  studio.advance(20 * second)
  expect studio.record(3) is none
  studio.advance(20 * second + studio.settle_time())
  expect record(studio, 3).entries.size == 1
}

test "an undo takes its answer out of the record, and drops every question since" {
  var studio = two_questions()
  for (command, at) in [
    (Command.ask(question), 20),
    (:open, 21),
    (:ask(question), 30),
    (:undo, 31),
  ] {
    studio.command(command, at * second)
  }

  expect studio.advance(32 * second).question == 2
  expect [1, 2, 3, 4].map(number => record(studio, number).status)
    == [:standing, :standing, :dropped, :dropped]
  expect record(studio, 2).gains == [0, 0, -10]
  expect record(studio, 2).entries.last_items(2) == studio.log().last_items(2)
  expect record(studio, 3).entries.last()?.event == :time_up
}

test "an undo that's meant for an ask or an opening takes back the ruling before it too" {
  var studio = two_questions()
  rule(edit studio, :ask(question), 20)
  if each(false, true) { rule(edit studio, :open, 21) }

  undone = rule(edit studio, :undo, 22)
  expect undone.question == 2 and undone.lamps[1] == :answering and undone.scores == [-5, 10, -10]
  expect record(studio, 3).status == :dropped
  expect rule(edit studio, :correct, 23).scores == [-5, 30, -10]
}

test "what comes before the first ask is in no record, and costs nothing" {
  var studio = Studio([500, 4000, 4000])
  studio.press(0, 900 * millisecond)
  studio.command(:undo, 950 * millisecond)
  for command in [Command.ask(question), :open] { studio.command(command, second) }
  studio.press(0, 1050 * millisecond)
  studio.advance(2 * second)

  stray = studio.log()[3..5]
  expect stray[0].event is :rejected(press, :closed) and press.podium == 0
  expect stray[1].event == :refused(:undo, :out_of_turn)
  expect stray.all(entry => entry.question == 0)

  events = record(studio, 1).entries.map(entry => entry.event)
  expect events is [:obeyed(:ask(_), _), :obeyed(:open, _), :won(winner)] and winner.podium == 0
}
