// A press counts once, however its button bounces.
import buzzer { Bounce, Settings, Studio, microsecond, millisecond, second }
import ./helpers { rejections }

test "a break of 20 ms is a bounce, and one of 21 ms is a new press" (phase: u32) {
  gap_ms = each(20, 21)
  start = Int(phase) % millisecond
  var studio = Studio([700])
  studio.press(0, start, [Bounce { closed: microsecond, open: gap_ms * millisecond }])
  studio.advance(100 * millisecond)
  expect rejections(studio.log()).size == if gap_ms == 20 { 1 } else { 2 }
}

test "at every debounce setting, a break that long is a bounce, and one 1 ms longer isn't" {
  // The button opens just before a scan reaches it, and then just after.
  start = each(millisecond - 1, millisecond) + 700 - microsecond
  extra_ms = each(0, 1)
  for debounce_ms in 1..=254 {
    var studio = Studio([700], Settings { debounce_ms: u8(debounce_ms) })
    bounce = Bounce { closed: microsecond, open: (debounce_ms + extra_ms) * millisecond }
    studio.press(0, start, [bounce])
    studio.advance(second)
    expect rejections(studio.log()).size == 1 + extra_ms
  }
}

test "a whole press is let go after its bounces and its hold, and only then comes to rest" {
  hold = each(0, 5 * millisecond, second)
  gap_ms = each(20, 21)
  var studio = Studio([700])
  studio.press(0, 0, [Bounce { closed: 2 * millisecond, open: 3 * millisecond }; 2], hold)
  studio.press(0, (10 + gap_ms) * millisecond + hold)
  studio.advance(2 * second)
  expect rejections(studio.log()).size == if gap_ms == 20 { 1 } else { 2 }
}
