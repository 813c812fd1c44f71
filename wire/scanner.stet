// The desk's end of the chain. It measures each podium's delay, and turns scans into timed presses.
import ./chain { Chain, register_bits }
import ./podium { Podium, scan_period, stamp_in }
import ./timing { Nanos, Stamp, tick }

// One scan's bits have to leave the registers before the next scan loads them.
pub const max_podiums = scan_period / (register_bits * tick)

// `at` is the measured time. The real press came before it, by at most the timing uncertainty.
pub data Press { podium: Podium, at: Int, stamp: Stamp }

// Whether this is how a press at a real time is measured, on a podium with this real delay.
pub spec fn Press.is_reading_of(self, time: Int, delay: Int) -> Bool {
  ticks = timing.ticks_at(time, delay)
  @stamp == ticks.floor_mod(32_768) and @at == ticks * 100 + delay.floor_div(50) * 50 + 150
}

// How many of the real presses that a chain has caught are measured as this one.
pub spec fn real_count(press: Press, chain: Chain) -> Int {
  link = chain.all_links().get(press.podium) else return 0
  link.pressed_at.count(time => press.is_reading_of(time, link.delay))
}

pub type BadChain = no_podiums | too_many_podiums | too_slow

BadChain is Shown {
  fn text(self) -> Text {
    match self {
      :no_podiums => "the chain has no podiums"
      :too_many_podiums => "a scan has room for only {max_podiums} podiums"
      :too_slow => "the chain can't settle a press within one video frame"
    }
  }
}

pub type Scanner {
  // How long each podium's echo took, in ticks.
  round_trips: List<u32>,

  // The time from sending a load pulse to having the scan's last bit.
  readout_time: Int,
  next_scan_at: Int,
}
  // These keep the times that are worked out below from overflowing.
  claim 0 <= @readout_time <= 1 << 40 and @next_scan_at >= -(1 << 41)

// Each echo was timed to the tick, and a scan waits for the furthest podium's bits.
pub spec fn Scanner.has_measured(self, chain: Chain) -> Bool {
  @round_trips.size == chain.podium_count() and every podium, round_trip in @round_trips {
    round_trip == 2 * chain.delay(podium) / 100 and 0 <= 2 * chain.delay(podium) < @readout_time
  }
}

// The scans so far have missed nothing on this chain, and the latest was back by `now`.
pub spec fn Scanner.is_in_step_with(self, chain: Chain, now: Int) -> Bool {
  @has_measured(chain)
    and chain.is_ready_for(@next_scan_at)
    and @next_scan_at.floor_mod(scan_period) == 0
    and @next_scan_at - scan_period + @readout_time <= now
}

// Measures a chain, and refuses it if a press could take more than a frame to settle.
pub fn Scanner.new(chain: Chain, frame: Nanos) -> Scanner fails BadChain {
  claim if succeeds { result.settle_time() <= frame }
  claim if succeeds { result.has_measured(chain) }
  claim if succeeds and every sent_at: Int { chain.is_ready_for(sent_at) } {
    result.is_in_step_with(chain, 0)
  }

  spec count = chain.podium_count()

  claim if 1 <= count <= 625 and 1_000_550 + 1600 * count + 2 * chain.delay(count - 1) <= frame {
    succeeds
  }

  if chain.podium_count() == 0 { fail :no_podiums }
  if chain.podium_count() > max_podiums { fail :too_many_podiums }

  // Every podium answers the same ping, so the echoes come back in the chain's order.
  var round_trips = List<u32>(), ticks: u32 = 0
  for podium in 0..chain.podium_count() {
    invariant round_trips.size == podium
    invariant every near in 0..podium {
      round_trips[near] == 2 * chain.delay(near) / 100 and round_trips[near] <= ticks
    }

    invariant ticks == (round_trips.last() else 0)

    while not chain.has_echoed(podium, ticks + 1) {
      invariant ticks * 100 <= 2 * chain.delay(podium)
      invariant ticks >= (round_trips.last() else 0)

      if Int(ticks) * tick > frame { fail :too_slow }
      ticks += 1
    }

    round_trips.push(ticks)
  }

  readout_time = (Int(ticks) + 1 + round_trips.size * register_bits) * tick

  // The chain is already running at time 0, when older pulses are on their way to the far podiums.
  next_scan_at = -readout_time.round_up(scan_period)
  scanner = Scanner { round_trips, readout_time, next_scan_at }
  if scanner.settle_time() > frame { fail :too_slow }
  scanner
}

// Each podium's delay from the desk, as measured.
pub fn Scanner.delays(self) -> List<Int> { @round_trips.map(timing.one_way) }

// The longest that it takes, from a real press, for `settled_until` to pass its measured time.
pub fn Scanner.settle_time(self) -> Int {
  timing.uncertainty + timing.tie_window + scan_period + @readout_time
}

// Every press up to this time has been collected, and so has every press that could tie with one.
// Later presses from far podiums may have come in too, ahead of earlier ones from near podiums.
pub fn Scanner.settled_until(self) -> Int { @next_scan_at - scan_period - timing.tie_window }

// Runs every scan that's back by `now`, and returns the presses in the order that they arrive.
pub fn Scanner.run_until(edit self, edit chain: Chain, now: Nanos) -> List<Press> {
  proved require @is_in_step_with(chain, now)

  claim @is_in_step_with(chain, now) and chain.has_same_inputs(old chain)
  claim @settle_time() == (old self).settle_time()
  claim @settled_until() >= now - @settle_time() + timing.uncertainty
  claim @settled_until() >= (old self).settled_until()

  // Each real press arrives once, and none arrives that could have tied with one that's settled.
  claim every press: Press {
    result.count_of(press) == real_count(press, chain) - real_count(press, old chain)
  }

  claim every press in result { press.at > (old self).settled_until() + 300 }

  var presses = List<Press>()
  while @next_scan_at + @readout_time <= now {
    invariant @is_in_step_with(chain, now) and chain.has_same_inputs(old chain)
    invariant @next_scan_at >= old @next_scan_at

    // Real hardware would run the empty scans too. Skipping them makes a quiet hour cost nothing.
    quiet_until = chain.quiet_until(@next_scan_at, now - @readout_time)
    @next_scan_at = quiet_until.round_down(scan_period)
    presses.append(@scan(edit chain))
    @next_scan_at += scan_period
  }

  presses
}

fn Scanner.scan(self, edit chain: Chain) -> List<Press> {
  proved require @has_measured(chain), chain.is_ready_for(@next_scan_at)
  proved require @next_scan_at.floor_mod(scan_period) == 0

  claim chain.is_ready_for(@next_scan_at + scan_period) and chain.has_same_inputs(old chain)
  claim every press: Press {
    result.count_of(press) == real_count(press, chain) - real_count(press, old chain)
  }

  claim every press in result { press.at > @next_scan_at - scan_period }

  chain.load(@next_scan_at)
  spec loaded = chain

  var presses = List<Press>()
  for podium, round_trip in reverse @round_trips {
    invariant chain.is_shift_of(loaded) and chain.unread_bits() == 16 * podium
    invariant every press: Press {
      presses.count_of(press)
        == if press.podium < podium {
          0
        } else {
          real_count(press, loaded) - real_count(press, old chain)
        }
    }

    stamp = stamp_in(read_register(edit chain)) else continue
    at = timing.measured_time(stamp, @next_scan_at / tick, round_trip)
    presses.push(Press { podium, at, stamp })
  }

  presses
}

fn read_register(edit chain: Chain) -> u16 {
  claim chain.is_shift_of(old chain)
  claim every podium in 0..chain.podium_count() {
    if (old chain).unread_bits() == 16 * (podium + 1) {
      result == chain.register(podium) and chain.unread_bits() == 16 * podium
    }
  }

  var register: u16 = 0
  for _ in 0..register_bits { register = (register << 1) | chain.shift() }
  register
}
