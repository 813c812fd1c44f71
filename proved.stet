// Laws that span several calls. This file is only here for its proofs.
import ./wire/timing

// A press as it really happened, which the desk never sees, and the scan that collected it.
pub data RealPress { time: timing.Nanos, delay: u32, scan_tick: Int }

// The scan reached the podium after the press, and before the counter had gone all the way round.
pub spec fn is_collected(press: RealPress) -> Bool {
  0 < press.scan_tick * 100 + press.delay - press.time <= 3_276_800
}

pub fn measure(press: RealPress) -> Int {
  round_trip = u32(2 * Int(press.delay) / timing.tick)
  timing.measured_time(timing.stamp_at(press.time, press.delay), press.scan_tick, round_trip)
}

pub proof fn a_press_is_timed_to_150_ns(press: RealPress) {
  require is_collected(press)

  claim press.time < measure(press) <= press.time + 150
}

// This includes every press that really came before its rival.
pub proof fn a_press_within_150_ns_is_never_second(press: RealPress, rival: RealPress) {
  require is_collected(press), is_collected(rival)
  require press.time <= rival.time + 150

  claim timing.is_tie(measure(rival), measure(press))

  a_press_is_timed_to_150_ns(press)
  a_press_is_timed_to_150_ns(rival)
}

pub proof fn a_lead_of_450_ns_is_never_a_tie(press: RealPress, rival: RealPress) {
  require is_collected(press), is_collected(rival)
  require press.time + 450 <= rival.time

  claim measure(press) < measure(rival) and not timing.is_tie(measure(press), measure(rival))

  a_press_is_timed_to_150_ns(press)
  a_press_is_timed_to_150_ns(rival)
}
