import buzzer { Command, second }
import ./helpers { question, record, two_questions }

test "a record runs from its ask to the last entry before the next" {
  var studio = two_questions(stray_press_at: 6 * second)
  first = record(studio, 1)
  expect first.status == :standing and first.gains == [-5, 10, 0]
  expect first.entries == studio.log()[3..12]
  expect "{first.entries[0]}".ends_with("host: ask question 1 for +10/-5, with 5.000000000 s left")
  expect first.entries[8].event is :rejected(press, :closed) and press.podium == 2
  expect record(studio, 2).gains == [0, 20, -10]
}

test "a number that no question has had has no record" {
  expect two_questions().record(each(0, 3, -1, Int.min_value(), Int.max_value())) is none
}

test "a question has no record until its ask is settled" {
  var studio = two_questions()
  studio.command(:ask(question), 20 * second)
  studio.advance(20 * second)
  expect studio.record(3) is none
  studio.advance(20 * second + studio.settle_time())
  expect record(studio, 3).entries.size == 1
}

test "an undo takes its answer out of the record, and drops every question since" {
  var studio = two_questions()
  for (command, at) in [
    (Command.ask(question), 20),
    (:open, 21),
    (:ask(question), 30),
    (:undo, 31),
  ] {
    studio.command(command, at * second)
  }

  expect studio.advance(32 * second).question == 2
  expect [1, 2, 3, 4].map(number => record(studio, number).status)
    == [:standing, :standing, :dropped, :dropped]
  expect record(studio, 2).gains == [0, 0, -10]
  expect record(studio, 2).entries.last_items(2) == studio.log().last_items(2)
  expect record(studio, 3).entries.last()?.event == :time_up
}
