// The hardware on the studio floor: cables, buttons and a daisy chain of shift registers.
//
// Pulses and bits travel away from the desk, and the last podium sends the bits back. The real
// delays and press times are private to this module, so the desk can only go by what it measures.
import ./button { Edge }
import ./link { Link }
import ./podium { DebounceMs, Podium, scan_period }
import ./timing

pub const register_bits = 16

pub type Chain {
  links: List<Link>,

  // Moving every bit on every tick would take quadratic time. So the registers stay as they were
  // loaded, and this counts the bits that are still in the chain.
  registers: List<u16>,
  bits_left: Size = 0,
}
  claim @registers.size == @links.size
  claim every far in 0..@links.size {
    every near in 0..=far { 0 <= @links[near].delay <= @links[far].delay }
  }

// Only proofs can read these, so the desk still has to measure and shift.
pub spec fn Chain.all_links(self) -> [Link] { @links }
pub spec fn Chain.delay(self, podium: Int) -> Int { @links.get(podium)?.delay else 0 }
pub spec fn Chain.register(self, podium: Int) -> u16 { @registers.get(podium) else 0 }
pub spec fn Chain.unread_bits(self) -> Int { @bits_left }

// Every edge that a podium's button has been given.
pub spec fn Chain.edges(self, podium: Int) -> [Edge] {
  link = @links.get(podium) else return []
  link.all_edges()
}

// Whether the next load pulse can be sent at this time, with no press or rest going unseen.
pub spec fn Chain.is_ready_for(self, sent_at: Int) -> Bool {
  every link in @links { link.is_ready_for(sent_at + link.delay) }
}

pub spec fn Chain.is_wired_as(self, other: Chain) -> Bool {
  @links.size == other.links.size and every podium, link in @links {
    link.delay == other.links[podium].delay and link.debounce_ms == other.links[podium].debounce_ms
  }
}

pub spec fn Chain.has_same_inputs(self, other: Chain) -> Bool {
  @is_wired_as(other) and every podium in 0..@links.size { @edges(podium) == other.edges(podium) }
}

pub spec fn Chain.differs_only_at(self, changed: Podium, other: Chain) -> Bool {
  @is_wired_as(other) and every podium in 0..@links.size {
    podium == changed or @edges(podium) == other.edges(podium)
  }
}

pub spec fn Chain.is_shift_of(self, other: Chain) -> Bool {
  identical(self, Chain { ..other, bits_left: @bits_left })
}

// Each cable's delay is from the podium before it, or from the desk.
pub fn Chain.new(cables: [u32], debounce_ms: DebounceMs) -> Chain {
  claim result.podium_count() == cables.size
  claim every podium in 0..cables.size { result.delay(podium) == cables[..podium + 1].sum() }
  claim every sent_at: Int { result.is_ready_for(sent_at) }

  var links = List<Link>(), delay = 0
  for cable in cables {
    delay += cable
    links.push(Link(delay, debounce_ms))
  }

  Chain { links, registers: List.filled(cables.size, u16(0)) }
}

pub fn Chain.podium_count(self) -> Size { @links.size }

// Whether an edge at this time would keep a button's edges in order.
pub fn Chain.is_in_order(self, podium: Podium, at: Int) -> Bool { @links[podium].is_in_order(at) }

pub fn Chain.add_edge(edit self, podium: Podium, edge: Edge) {
  require @is_in_order(podium, edge.at)

  @links[podium].add_edge(edge)
}

// Whether a podium's answer to a ping has reached the desk, this many ticks after it was sent.
pub fn Chain.has_echoed(self, podium: Podium, ticks: u32) -> Bool {
  2 * @links[podium].delay < Int(ticks) * timing.tick
}

// The time, from `start` to `end`, before which load pulses would find nothing and change nothing.
pub fn Chain.quiet_until(self, start: Int, end: Int) -> Int {
  claim start <= result <= max(start, end)
  claim if @is_ready_for(start) {
    every sent_at in start..=result { @is_ready_for(sent_at) }
  }

  var until = end
  for link in @links {
    if link.is_coming_to_rest() { return start }
    if link.next_edge() is some(edge) { until = min(until, edge.at - link.delay) }
  }

  max(start, until)
}

// Sends a pulse that loads each podium's shift register as it passes.
pub fn Chain.load(edit self, sent_at: Int) {
  proved require @is_ready_for(sent_at)

  claim @podium_count() == (old self).podium_count() and @unread_bits() == 16 * @podium_count()
  claim every podium, link in @links {
    link.is_scan_of((old @links)[podium], sent_at + link.delay, @register(podium))
  }

  for podium, edit link in @links { @registers[podium] = link.scan(sent_at + link.delay) }

  @bits_left = @registers.size * register_bits
}

// Steps the chain by one tick, and returns the bit that leaves its end. The last podium's top bit
// comes first, and zeros follow the first podium's bottom bit.
pub fn Chain.shift(edit self) -> u16 {
  claim result <= 1

  if @bits_left == 0 { return 0 }
  @bits_left -= 1
  (@registers[@bits_left / register_bits] >> (@bits_left % register_bits)) & 1
}
