// How a press is timed, and how far that time can be trusted. All times are in nanoseconds.
//
// The desk sends one clock down the chain, and each podium counts its ticks. So the counters never
// drift apart, but each runs behind the desk's by the delay of the cable that leads to it.
//
// Throughout the package, claims and spec functions spell out their numbers on purpose. If they
// used the code's constants, a slip in one would change what's proved to match. The numbers are:
//
//   100        A tick of the chain's clock.
//   50         Half a tick, which is how finely an echo measures a delay.
//   150        The timing uncertainty, which is those two together.
//   300        The tie window, which is twice the uncertainty.
//   450        A real lead that never ties: the tie window and the uncertainty.
//   550        The settle time's margin: the tie window, the uncertainty and a tick for the echo.
//   1600       The time to shift out one podium's 16 bits, at a tick each.
//   1_000_000  The time from one scan to the next.
//   625        How many podiums' bits fit in that time.
//   32_768     How many stamps a 15-bit counter has.

pub const microsecond = 1000
pub const millisecond = 1000 * microsecond
pub const second = 1000 * millisecond

// A length of time, or a time since the studio started. The limit, 73 years, lets sums fit an Int.
pub type Nanos = Int where 0 <= it <= 1 << 61

// The period of the chain's 10 MHz clock.
pub const tick = 100

// A stamp loses up to a tick, and half of a measured round trip loses up to half a tick.
pub const uncertainty = tick + tick / 2

// Presses that were really one uncertainty apart can be measured as nearly two apart.
pub const tie_window = 2 * uncertainty

// A podium's counter has 15 bits, so it wraps about every 3.3 ms.
pub const stamp_count = 1 << 15

pub type Stamp = u16 where it < stamp_count

// How many ticks have reached a podium that's `delay` down the chain.
pub spec fn ticks_at(time: Int, delay: Int) -> Int { (time - delay).floor_div(100) }

// What the counter of a podium that's `delay` down the chain shows at a given time.
pub fn stamp_at(time: Int, delay: Int) -> Stamp {
  u16((time - delay).floor_div(tick).floor_mod(stamp_count))
}

// The last tick before `scan_tick` at which a counter showed this stamp.
fn unwrap(stamp: Stamp, scan_tick: Int) -> Int {
  claim scan_tick - stamp_count <= result < scan_tick
  claim result.floor_mod(stamp_count) == stamp

  newest = scan_tick - 1
  newest - (newest - Int(stamp)).floor_mod(stamp_count)
}

// The time of a press by the desk's clock, from its stamp, the scan that collected it and its
// podium's round trip in ticks. The real press came before this, by at most the uncertainty.
pub fn measured_time(stamp: Stamp, scan_tick: Int, round_trip: u32) -> Int {
  unwrap(stamp, scan_tick) * tick + one_way(round_trip) + uncertainty
}

// The delay to a podium whose echo took this many ticks.
pub fn one_way(round_trip: u32) -> Int { Int(round_trip) * (tick / 2) }

// Whether a measured time is too close behind the first to be called second.
pub fn is_tie(first: Int, other: Int) -> Bool { other - first < tie_window }
