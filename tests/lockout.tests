import buzzer { Question, Settings, Studio, microsecond, millisecond, second }
import ./helpers { leaders, question, rejections, studio_with_question }

const lockout = 250 * millisecond

type Cable = u32 where it <= 7_000_000
type Lead = Int where 150 <= it <= 200_000_000

test "an early press costs the whole lockout and no more" (cable: Cable, lead: Lead) {
  early = second - lead
  is_served = each(false, true)
  var studio = studio_with_question([u32(cable)])
  studio.press(0, early)
  studio.press(0, early + lockout + if is_served { 300 } else { -1 })
  studio.advance(2 * second)
  expect rejections(studio.log())[0].1 is :early(_)
  expect leaders(studio.log()).has(0) == is_served
}

test "an early press is locked out for as long as the setting says" {
  length = each(0, 1, 249 * millisecond, 251 * millisecond, 3600 * second)
  var studio = Studio([700], Settings { lockout: length })
  studio.command(:ask(question), 0)
  studio.press(0, second)
  studio.advance(2 * second)
  expect rejections(studio.log()) == [(0, :early(second + 150 + length))]
}

test "the longest lockout and countdown can start at the end of time" {
  end = 1 << 61
  var studio = Studio([500], Settings { lockout: end })
  studio.command(:ask(Question { points: 1, time: end }), 0)
  studio.press(0, end - 2 * second)
  studio.command(:open, end - second)
  expect studio.advance(end).lamps == [:locked_out]
}

test "a press just as the buzzers open isn't early" (cable: Cable) {
  var studio = studio_with_question([u32(cable)])
  studio.press(0, second)
  studio.advance(2 * second)
  expect leaders(studio.log()) == [0]
}

test "a second early press starts the lockout again, but a press during it doesn't" {
  var studio = studio_with_question()
  for at_ms in [800, 900, 1090, 1151] { studio.press(2, at_ms * millisecond) }
  studio.advance(2 * second)
  expect rejections(studio.log())
    == [(2, :early(1_050_000_150)), (2, :early(1_150_000_150)), (2, :locked_out(1_150_000_150))]
  expect leaders(studio.log()) == [2]
}

test "holding the button down from before the opening never wins" {
  var studio = studio_with_question()
  studio.contact(0, second - microsecond, true)
  studio.press(1, 3 * second)
  studio.advance(4 * second)
  expect leaders(studio.log()) == [1]
}

test "a press is early for a new question, even inside the tie window of the old one's winner" {
  var studio = studio_with_question()
  studio.press(0, 900 * millisecond)
  studio.press(1, second)
  studio.command(:scrap, second + 150)
  studio.command(:ask(question), second + 150)
  studio.press(0, second + 200)
  studio.advance(2 * second)
  expect rejections(studio.log()) == [(0, :early(1_150_000_150)), (0, :early(1_250_000_350))]
}

test "a locked-out press between two that tie is logged once" {
  var studio = studio_with_question()
  studio.press(1, 900 * millisecond)
  for podium in 0..3 { studio.press(podium, second + 100 * podium) }
  studio.advance(2 * second)
  expect leaders(studio.log()) == [0, 2]
  expect rejections(studio.log()) == [(1, :early(1_150_000_150)), (1, :locked_out(1_150_000_150))]
}

test "a button that's held past the end of its lockout has to be let go and pressed again" {
  var studio = studio_with_question()
  studio.contact(0, 900 * millisecond, true)
  studio.contact(0, 2 * second, true)
  studio.contact(0, 3 * second, false)
  expect studio.advance(4 * second).stage == :open

  studio.contact(0, 4 * second, true)
  studio.advance(5 * second)
  expect leaders(studio.log()) == [0] and rejections(studio.log()).size == 1
}

// Podium 1 presses blindly, seven times a second. Podium 2 reacts in 200 ms to an opening at 5 s.
fn does_hammering_win(lockout_ms: Int, is_reopening: Bool, start: Int) -> Bool {
  var studio = Studio([500, 4000, 4000], Settings { lockout: lockout_ms * millisecond })
  studio.command(:ask(question), 0)
  if is_reopening {
    studio.command(:open, second)
    studio.press(0, 2 * second)
  }

  studio.command(if is_reopening { :wrong } else { :open }, 5 * second)
  for count in 0..21 { studio.press(1, start + count * second / 7) }
  studio.press(2, 5200 * millisecond)
  studio.advance(6 * second).lamps[1] == :answering
}

test "the default lockout blunts seven presses a second, and one of 500 ms shuts them out" {
  // In one of the wins, a press lands on the opening itself.
  (lockout_ms, wins) = each((250, 120), (500, 0))
  is_reopening = each(false, true)
  starts = List.filled_by(300, step => 3 * second + step * (second / 7) / 300)
  expect starts.count(start => does_hammering_win(lockout_ms, is_reopening, start)) == wins
}

// README.md gives these figures.
test "tapping just slower than the lockout often beats an honest 200 ms reaction" {
  (lockout_ms, wins) = each((250, 770), (500, 393), (1000, 198))
  period = (lockout_ms + 10) * millisecond
  var won = 0
  for step in 0..1000 {
    var studio = Studio([500, 4000], Settings { lockout: lockout_ms * millisecond })
    studio.command(:ask(question), 0)
    for tap in 1..=3 { studio.press(1, tap * period) }

    // The openings are spread evenly between two taps, and none falls exactly on one.
    opened_at = 3 * period - step * period / 1000 - millisecond / 20
    studio.command(:open, opened_at)
    studio.press(0, opened_at + 200 * millisecond)
    studio.advance(4 * second)
    if leaders(studio.log()) == [1] { won += 1 }
  }

  expect won == wins
}
