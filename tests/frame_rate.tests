// How long a verdict takes, and so which chains suit a frame rate.
import buzzer { Settings, Studio, microsecond, millisecond, second }

test "a chain that's too slow for one frame rate can suit a lower one" {
  expect Studio([10_000_000]) fails :too_slow
  expect Studio([10_000_000], Settings { frames_per_second: 25 }) succeeds
}

test "a chain is accepted at just the frame rates that its settle time fits" {
  cable: u32 = each(0, 2_000_000, 20_000_000)
  settle_time = Studio([cable], Settings { frames_per_second: 1 }).settle_time()
  expect 0 < settle_time - (millisecond + 2 * Int(cable)) < 3 * microsecond

  fastest = u16(second / settle_time)
  expect Studio([cable], Settings { frames_per_second: fastest }) succeeds
  expect Studio([cable], Settings { frames_per_second: fastest + 1 }) fails :too_slow
}

// README.md gives these figures.
test "the longest wait for a verdict is 1 ms, 1.6 µs for each podium, and the round trip" {
  (podium_count, cable, wait_us) = each((1, 0, 1002), (625, 0, 2000), (625, 4000, 7000))
  settle_time = Studio(List.filled(podium_count, u32(cable))).settle_time()
  expect settle_time / microsecond == wait_us
}
