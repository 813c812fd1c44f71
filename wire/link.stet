// One podium on the chain, with the contacts that its button has yet to make.
import ./button { Edge, button_after, is_debounced, is_in_time_order }
import ./podium { DebounceMs, Latch, scan_period, stamp_in }
import ./timing

pub type Link {
  // The real delay from the desk.
  pub readonly delay: Int,
  pub readonly debounce_ms: DebounceMs,
  latch: Latch = Latch(),

  // The edges that no scan has reached yet, and those that one has.
  edges: Deque<Edge> = Deque(),
  past: ProofOnly<List<Edge>> = proof_only([]),

  // The real time of each contact that the latch has stamped.
  pub readonly pressed_at: ProofOnly<List<Int>> = proof_only([]),
}
  claim is_in_time_order(@edges.items())
  claim is_debounced(@pressed_at, @past, @debounce_ms)

// Every edge that the button has been given.
pub spec fn Link.all_edges(self) -> [Edge] { @past + @edges.items() }

// Whether the link is as it would be if a load pulse had reached it every period before `pulse`.
pub spec fn Link.is_ready_for(self, pulse: Int) -> Bool {
  @latch.register == 0
    and @is_latch_in_step(pulse)
    and (every time in @pressed_at { time < pulse - scan_period })
    and (every edge in @edges.items() { edge.at >= pulse - scan_period })
}

// The latch has followed the button, and has counted each pulse since it was let go.
spec fn Link.is_latch_in_step(self, pulse: Int) -> Bool {
  match button_after(@past) {
    :untouched => not @latch.is_closed and @latch.scans_to_rest == 0 and @pressed_at.size == 0
    :held => @latch.is_closed and @latch.scans_to_rest == @debounce_ms + 1
    :released(at) => not @latch.is_closed
      and at < pulse
      and @latch.scans_to_rest == max(0, @debounce_ms + 1 - (pulse - 1 - at) / scan_period)
      and every time in @pressed_at { time <= at }
  }
}

pub fn Link.new(delay: Int, debounce_ms: DebounceMs) -> Link { Link { delay, debounce_ms } }

// Whether an edge at this time would keep the button's edges in order.
pub fn Link.is_in_order(self, at: Int) -> Bool {
  last = @edges.last() else return true
  last.at <= at
}

pub fn Link.add_edge(edit self, edge: Edge) {
  require @is_in_order(edge.at)

  @edges.push_back(edge)
}

pub fn Link.is_coming_to_rest(self) -> Bool { @latch.is_coming_to_rest() }
pub fn Link.next_edge(self) -> Edge? { @edges.first() }

// Whether this is `before` after a pulse, which found at most one new press and gave its stamp.
pub spec fn Link.is_scan_of(self, before: Link, pulse: Int, register: u16) -> Bool {
  @delay == before.delay
    and @debounce_ms == before.debounce_ms
    and @all_edges() == before.all_edges()
    and @is_ready_for(pulse + scan_period)
    and @has_caught(before.pressed_at, pulse, register)
}

// Whether a register has the one press since the `earlier` ones, or is empty as there's been none.
spec fn Link.has_caught(self, earlier: [Int], pulse: Int, register: u16) -> Bool {
  stamp = stamp_in(register) else return @pressed_at == earlier
  @pressed_at.last() is some(time)
    and @pressed_at == earlier + [time]
    and pulse - scan_period <= time < pulse
    and stamp == timing.ticks_at(time, @delay).floor_mod(timing.stamp_count)
}

// Runs the podium until a load pulse reaches it, and returns what that loads.
pub fn Link.scan(edit self, pulse: Int) -> u16 {
  proved require @is_ready_for(pulse)

  claim @is_scan_of(old self, pulse, result)

  while @edges.first() is some(edge) and edge.at < pulse {
    invariant @is_latch_in_step(pulse)
    invariant @has_caught(old @pressed_at, pulse, @latch.register)
    invariant every next in @edges.items() {
      next.at >= pulse - scan_period and every time in @pressed_at { time <= next.at }
    }

    // A stamp can't be overwritten, since the button can't come to rest before the next scan.
    invariant @latch.register == 0 or @latch.scans_to_rest > 0

    if edge.is_closed {
      @pressed_at =
        proof_only(if @latch.scans_to_rest == 0 { @pressed_at + [edge.at] } else { @pressed_at })
      @latch.close(timing.stamp_at(edge.at, @delay), @debounce_ms)
    } else {
      @latch.open()
    }

    @past = proof_only(@past + [edge])
    @edges.pop_front()
  }

  @latch.unload()
}

pub proof fn no_press_is_missed(link: Link, pulse: Int, time: Int) {
  require link.is_ready_for(pulse), time < pulse - scan_period
  require button.must_count(link.all_edges(), link.debounce_ms).has(time)

  claim link.pressed_at.has(time)

  rest = (link.debounce_ms + 1) * timing.millisecond
  button.contact_is_in_past(rest, link.past, link.edges.items(), time)
}

pub proof fn no_press_is_invented(link: Link) {
  claim every time in link.pressed_at {
    button.may_count(link.all_edges(), link.debounce_ms).has(time)
  }

  button.contacts_are_kept(link.debounce_ms * timing.millisecond + 1, link.past, link.edges.items())
}
