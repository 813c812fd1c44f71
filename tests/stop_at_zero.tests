import buzzer { Command, Display, Podium, Settings, Studio, second }
import ./helpers { answer, ask, gains_of, last_lines, question, record, rule, studio_with_question }

// Podium 0 has won question 1, for +10/-5. Question 2 is for 20 points, and opened at 11 s.
fn second_question(penalty: u32, settings: Settings = Settings { stop_at_zero: true }) -> Studio {
  var studio = studio_with_question(settings: settings)
  answer(edit studio, 0, :correct, 2)
  ask(edit studio, 20, penalty, 10)
  studio
}

test "a wrong answer takes only what the podium has, though the ask gives the whole penalty" {
  var studio = second_question(penalty: 15)
  expect last_lines(studio, 2)[0] == "host: ask question 2 for +20/-15, with 5.000000000 s left"

  display = answer(edit studio, 0, :wrong, 12)
  expect last_lines(studio, 2) == ["host: wrong, with 3.999999850 s left", "podium 0 now has 0"]
  expect display.scores == [0, 0, 0] and display.lamps == [:wrong, :ready, :ready]
  expect display.cues == [:wrong, :open]
  expect record(studio, 2).gains == [-10, 0, 0]
}

test "a wrong answer at 0 logs no score, and is still a wrong answer" {
  var studio = second_question(penalty: 15)
  display = answer(edit studio, 1, :wrong, 12)
  expect last_lines(studio) == ["host: wrong, with 3.999999850 s left"]
  expect display.scores == [10, 0, 0] and display.lamps == [:ready, :wrong, :ready]
  expect display.cues == [:wrong, :open]

  studio.press(1, 14 * second)
  studio.advance(15 * second)
  expect last_lines(studio)[0].starts_with("already answered: podium 1")
}

test "what's forgiven isn't taken out of later points" {
  var studio = second_question(penalty: 15)
  answer(edit studio, 0, :wrong, 12)
  rule(edit studio, :scrap, 14)
  ask(edit studio, 10, 5, 20)
  answer(edit studio, 0, :correct, 22)
  expect last_lines(studio) == ["podium 0 now has 10"]
}

test "a podium pays the penalty or all that it has, whichever is less" {
  (penalty, score) = each((9, 1), (10, 0), (11, 0), (4_294_967_295, 0))
  var studio = second_question(u32(penalty))
  expect answer(edit studio, 0, :wrong, 12).scores == [score, 0, 0]
}

test "a tie passes down its podiums, whose scores go below 0 only by default" {
  (settings, first_line, second_line, scores) = each(
    (
      Settings { stop_at_zero: true },
      "host: wrong, with 3.999999850 s left",
      "podium 0 now has 0",
      [0, 20, 0],
    ),
    (Settings {}, "podium 2 now has -15", "podium 0 now has -5", [-5, 20, -15]),
  )
  var studio = second_question(15, settings)
  for podium in [0, 2] { studio.press(podium, 12 * second) }
  rule(edit studio, :choose(2), 13)
  expect rule(edit studio, :wrong, 14).lamps == [:answering, :dark, :wrong]
  expect last_lines(studio)[0] == first_line
  rule(edit studio, :wrong, 15)
  expect last_lines(studio)[0] == second_line

  display = answer(edit studio, 1, :correct, 16)
  expect display.scores == scores and display.lamps == [:wrong, :dark, :wrong]
}

test "undoing a wrong answer gives back just what it cost" {
  var studio = second_question(penalty: 15)
  answer(edit studio, 0, :wrong, 12)
  expect rule(edit studio, :undo, 14).scores == [10, 0, 0]
  expect record(studio, 2).gains == [0, 0, 0]
  expect rule(edit studio, :correct, 15).scores == [30, 0, 0]

  ask(edit studio, 10, 5, 20)
  answer(edit studio, 0, :correct, 22)
  expect rule(edit studio, :disallow(2, 0), 24).scores == [10, 0, 0]
}

// Podium 0 has won 10 on question 1, and been wrong on question 2, which is scrapped.
fn after_a_loss(penalty: u32, stop_at_zero: Bool = true) -> Studio {
  var studio = second_question(penalty, Settings { stop_at_zero })
  answer(edit studio, 0, :wrong, 12)
  rule(edit studio, :scrap, 14)
  studio
}

// The podium wins a question whose penalty is 5.
fn win(edit studio: Studio, podium: Podium, points: u32, at_second: Int) -> ignorable Display {
  ask(edit studio, points, 5, at_second)
  answer(edit studio, podium, :correct, at_second + 2)
}

test "an appeal gives back only the penalty that was paid" {
  (appeal, gain) = each((Command.strike(2), 0), (Command.allow(2, 0), 20))
  var studio = after_a_loss(penalty: 15)
  expect rule(edit studio, appeal, 20).scores == [10 + gain, 0, 0]
  expect record(studio, 2).gains == [gain, 0, 0]
}

test "an appeal that takes back points also takes back the penalty that they paid" {
  var studio = after_a_loss(penalty: 4)
  expect rule(edit studio, each(Command.strike(1), :disallow(1, 0)), 20).scores == [0, 0, 0]
  expect last_lines(studio) == ["podium 0 now has 0"]
  expect record(studio, 1).gains == [0, 0, 0] and record(studio, 2).gains == [0, 0, 0]

  expect rule(edit studio, :undo, 21).scores == [6, 0, 0]
  expect record(studio, 1).gains == [10, 0, 0]
}

test "a disallowed answer's penalty doesn't come out of later points, however many" {
  later_points = each(2, 5, 6)
  var studio = after_a_loss(penalty: 0)
  win(edit studio, 0, u32(later_points), 20)
  expect rule(edit studio, :disallow(1, 0), 30).scores == [later_points, 0, 0]
  expect rule(edit studio, :strike(1), 31).scores == [later_points, 0, 0]
}

test "a later penalty is paid just while the answer that could pay it counts" {
  var studio = after_a_loss(penalty: 4)
  rule(edit studio, :disallow(1, 0), 15)
  expect win(edit studio, 0, 50, 20).scores == [50, 0, 0]
  expect rule(edit studio, :allow(1, 0), 30).scores == [56, 0, 0]
  expect record(studio, 1).gains == [10, 0, 0]
  expect rule(edit studio, :disallow(1, 0), 31).scores == [50, 0, 0]
  expect rule(edit studio, :strike(1), 32).scores == [50, 0, 0]
}

test "a wrong answer that counts again costs what the podium had at the time" {
  var studio = second_question(penalty: 15)
  answer(edit studio, 2, :wrong, 12)
  answer(edit studio, 0, :wrong, 14)
  answer(edit studio, 1, :correct, 16)
  expect win(edit studio, 0, 50, 20).scores == [50, 20, 0]
  expect rule(edit studio, :disallow(2, 1), 30).scores == [50, 0, 0]

  (podium, scores) = each((2, [60, 0, 20]), (0, [80, 0, 0]))
  expect rule(edit studio, :allow(2, podium), 31).scores == scores
  expect rule(edit studio, :disallow(2, podium), 32).scores == [50, 0, 0]
}

test "a wrong answer that only counts after another's appeal doesn't cost later points" {
  var studio = second_question(penalty: 15)
  answer(edit studio, 2, :wrong, 12)
  answer(edit studio, 1, :correct, 14)
  ask(edit studio, 0, 20, 20)
  answer(edit studio, 1, :wrong, 22)
  rule(edit studio, :scrap, 24)
  expect rule(edit studio, :allow(2, 2), 25).scores == [10, 0, 20]

  win(edit studio, 1, 50, 30)
  expect rule(edit studio, :disallow(2, 1), 40).scores == [10, 50, 20]
  expect rule(edit studio, :disallow(2, 2), 41).scores == [10, 50, 0]
}

// Podium 0 has won 10 on question 1 and lost them on question 2. Podium 1 has won 5 on question 3.
fn three_questions(stop_at_zero: Bool = true) -> Studio {
  var studio = after_a_loss(15, stop_at_zero)
  win(edit studio, 1, 5, 20)
  studio
}

// Each score that has been logged since a time, as a podium and what it then had.
fn scores_logged(studio: Studio, since_second: Int) -> List<(Podium, Int)> {
  studio.log().filter(entry => entry.at >= since_second * second).filter_map(entry => {
    :scored(podium, score) = entry.event else return none
    some((podium, score))
  })
}

test "striking both of a podium's questions leaves it nothing, in either order" {
  (earlier, later) = each((1, 2), (2, 1))
  var studio = three_questions()
  rule(edit studio, :strike(earlier), 40)
  expect rule(edit studio, :strike(later), 41).scores == [0, 5, 0]
  expect record(studio, 1).gains == [0, 0, 0] and record(studio, 2).gains == [0, 0, 0]

  logged: List<(Podium, Int)> = if earlier == 1 { [] } else { [(0, 10), (0, 0)] }
  expect scores_logged(studio, since_second: 40) == logged
}

test "disallowing one answer and allowing another ends the same in either order" {
  appeals = [Command.disallow(1, 0), :allow(2, 0)]
  first = each(0, 1)
  var studio = three_questions()
  rule(edit studio, appeals[first], 40)
  expect rule(edit studio, appeals[1 - first], 41).scores == [20, 5, 0]
  expect gains_of(studio, 0) == [0, 20, 0]
}

test "a strike leaves the points that were won afterward, however late it's heard" {
  is_late = each(false, true)
  var studio = three_questions()
  if not is_late { rule(edit studio, :strike(1), 25) }
  win(edit studio, 0, 10, 30)
  if is_late { rule(edit studio, :strike(1), 40) }
  expect studio.advance(41 * second).scores == [10, 5, 0]
  expect gains_of(studio, 0) == [0, 0, 0, 10]
  expect scores_logged(studio, since_second: 40).is_empty()
}

test "undoing an appeal puts back the gains of later questions too" {
  var studio = three_questions()
  win(edit studio, 0, 10, 30)
  rule(edit studio, :strike(1), 40)
  expect rule(edit studio, :undo, 41).scores == [10, 5, 0]
  expect gains_of(studio, 0) == [10, -10, 0, 10]
  expect scores_logged(studio, since_second: 40).is_empty()
}

test "a disallowed answer costs no more than the podium had when it answered" {
  var studio = three_questions()
  win(edit studio, 1, 10, 30)
  expect rule(edit studio, :disallow(3, 1), 40).scores == [0, 10, 0]
  expect scores_logged(studio, since_second: 40) == [(1, 10)]
  expect record(studio, 3).gains == [0, 0, 0]
}

test "an allowed answer pays for a later wrong one, and only its own record logs that" {
  var studio = studio_with_question(settings: Settings { stop_at_zero: true })
  answer(edit studio, 0, :wrong, 2)
  rule(edit studio, :scrap, 4)
  ask(edit studio, 20, 4, 10)
  answer(edit studio, 0, :wrong, 12)
  rule(edit studio, :scrap, 14)
  win(edit studio, 1, 5, 20)
  entries = record(studio, 2).entries

  expect rule(edit studio, :allow(1, 0), 40).scores == [6, 5, 0]
  expect gains_of(studio, 0) == [10, -4, 0]
  expect scores_logged(studio, since_second: 40) == [(0, 6)]
  expect record(studio, 1).entries.last()?.event == :scored(0, 6)
  expect record(studio, 2).entries == entries
}

test "with the setting off, a late strike changes no other question's gains" {
  var studio = three_questions(stop_at_zero: false)
  win(edit studio, 0, 10, 30)
  expect rule(edit studio, :strike(1), 40).scores == [-5, 5, 0]
  expect gains_of(studio, 0) == [0, -15, 0, 10]
}

test "an appeal reaches past a dropped question" {
  var studio = studio_with_question(settings: Settings { stop_at_zero: true })
  answer(edit studio, 0, :wrong, 2)
  rule(edit studio, :scrap, 4)
  rule(edit studio, :ask(question), 10)
  rule(edit studio, :undo, 11)
  rule(edit studio, :scrap, 12)
  ask(edit studio, 20, 4, 20)
  answer(edit studio, 0, :wrong, 22)
  expect rule(edit studio, :scrap, 24).scores == [0, 0, 0]

  display = rule(edit studio, :allow(1, 0), 30)
  expect display.scores == [6, 0, 0] and display.lamps[0] == :wrong
  expect [1, 2, 3].map(number => record(studio, number).status) == [:standing, :dropped, :standing]
  expect gains_of(studio, 0) == [10, 0, -4]
}
