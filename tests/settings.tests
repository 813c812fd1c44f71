// Each setting has to reach the part that it governs, on both sides of its default.
import buzzer { Bounce, Settings, Studio, microsecond, millisecond, second }
import ./helpers { question, rejections, studio_with_question }

test "at every debounce setting, a break that long is a bounce, and one 1 ms longer isn't" {
  // The button opens just before a scan reaches it, and then just after.
  start = each(millisecond - 1, millisecond) + 700 - microsecond
  extra_ms = each(0, 1)
  for debounce_ms in 1..=254 {
    var studio = Studio([700], Settings { debounce_ms: u8(debounce_ms) })
    bounce = Bounce { closed: microsecond, open: (debounce_ms + extra_ms) * millisecond }
    studio.press(0, start, [bounce])
    studio.advance(second)
    expect rejections(studio.log()).size == 1 + extra_ms
  }
}

test "an early press is locked out for as long as the setting says" {
  lockout = each(0, 1, 249 * millisecond, 251 * millisecond, 3600 * second)
  var studio = Studio([700], Settings { lockout })
  studio.command(:ask(question), 0)
  studio.press(0, second)
  studio.advance(2 * second)
  expect rejections(studio.log()) == [(0, :early(second + 150 + lockout))]
}

test "a press is beaten for as long as the grace that's set, and early from then on" {
  grace = each(0, 1000, 1001, second, 3600 * second, 1 << 61)
  lag = each(1000, second, 3600 * second)
  var studio = studio_with_question(settings: Settings { grace })
  studio.press(0, 2 * second)
  studio.press(1, 2 * second + lag)
  studio.advance(3 * second + lag)
  expect rejections(studio.log())
    == [(1, if lag < grace { :beaten(lag) } else { :early(2_250_000_150 + lag) })]
}

test "a chain is accepted at just the frame rates that its settle time fits" {
  cable: u32 = each(0, 2_000_000, 20_000_000)
  settle_time = Studio([cable], Settings { frames_per_second: 1 }).settle_time()
  expect 0 < settle_time - (millisecond + 2 * Int(cable)) < 3 * microsecond

  fastest = u16(second / settle_time)
  expect Studio([cable], Settings { frames_per_second: fastest }) succeeds
  expect Studio([cable], Settings { frames_per_second: fastest + 1 }) fails :too_slow
}

// README.md gives these figures.
test "the longest wait for a verdict is 1 ms, 1.6 µs for each podium, and the round trip" {
  (podium_count, cable, wait_us) = each((1, 0, 1002), (625, 0, 2000), (625, 4000, 7000))
  settle_time = Studio(List.filled(podium_count, u32(cable))).settle_time()
  expect settle_time / microsecond == wait_us
}
