// A button's contacts over time, and which of them should count as presses.
import ./timing { millisecond }

// A button's contacts closing or opening.
pub data Edge { at: Int, is_closed: Bool }

pub spec fn is_in_time_order(edges: [Edge]) -> Bool {
  every later in 0..edges.size {
    every earlier in 0..later { edges[earlier].at <= edges[later].at }
  }
}

pub spec type Button = untouched | held | released(Int)

pub spec fn button_after(edges: [Edge]) -> Button {
  last = edges.last() else return :untouched
  before = button_after(edges[..edges.size - 1])
  if last.is_closed { :held } else if before is :held { :released(last.at) } else { before }
}

// When the button first closed, and when it closed again after being open for at least `rest`.
pub spec fn contacts_after(rest: Int, edges: [Edge]) -> [Int] {
  last = edges.last() else return []
  earlier = edges[..edges.size - 1]
  has_rested = match button_after(earlier) {
    :untouched => true
    :held => false
    :released(at) => last.at - at >= rest
  }

  if last.is_closed and has_rested {
    contacts_after(rest, earlier) + [last.at]
  } else {
    contacts_after(rest, earlier)
  }
}

// A contact has to count if it follows a break that's a millisecond over the setting.
pub spec fn must_count(edges: [Edge], debounce_ms: Int) -> [Int] {
  contacts_after((debounce_ms + 1) * millisecond, edges)
}

// It can't count unless the break was longer than the setting.
pub spec fn may_count(edges: [Edge], debounce_ms: Int) -> [Int] {
  contacts_after(debounce_ms * millisecond + 1, edges)
}

// Whether these times have each press's first contact, just once, and none of its bounces.
pub spec fn is_debounced(times: [Int], edges: [Edge], debounce_ms: Int) -> Bool {
  (every time in must_count(edges, debounce_ms) { times.has(time) })
    and (every time in times { may_count(edges, debounce_ms).has(time) })
    and every later in 0..times.size {
      every earlier in 0..later { times[earlier] + millisecond < times[later] }
    }
}

// Later edges add no earlier contact.
pub proof fn contact_is_in_past(rest: Int, past: [Edge], later: [Edge], time: Int) {
  require contacts_after(rest, past + later).has(time), every edge in later { edge.at > time }

  claim contacts_after(rest, past).has(time)

  if later.size > 0 {
    contact_is_in_past(rest, past, later[..later.size - 1], time)
  }
}

pub proof fn contacts_are_kept(rest: Int, past: [Edge], later: [Edge]) {
  claim contacts_after(rest, past).is_prefix_of(contacts_after(rest, past + later))

  if later.size > 0 { contacts_are_kept(rest, past, later[..later.size - 1]) }
}
