// The logic inside one podium: it stamps a button's first contact, and ignores the bounces.
import ./timing { Stamp }

// A podium's position on the chain. 0 is nearest the desk.
pub type Podium = Size

// The desk collects every podium's register once a millisecond, so no stamp waits long enough for
// its counter to come round again.
pub const scan_period = timing.millisecond

// A register is 0 if it's empty. Otherwise it's this flag, above a stamp.
const pressed_flag: u16 = 1 << 15

// The longest break in contact that's still a bounce. A podium counts one more than it in a byte.
pub type DebounceMs = u8 where 1 <= it <= 254

pub type Latch {
  pub readonly register: u16 = 0,
  pub readonly is_closed: Bool = false,

  // How many more scans have to find the button open before a contact is a new press.
  pub readonly scans_to_rest: u8 = 0,
}

pub fn Latch.new() -> Latch { Latch {} }

pub fn Latch.close(edit self, stamp: Stamp, debounce_ms: DebounceMs) {
  spec is_new_press = old @scans_to_rest == 0

  claim if is_new_press { stamp_in(@register) == stamp } else { @register == old @register }
  claim @scans_to_rest == debounce_ms + 1

  if @scans_to_rest == 0 { @register = pressed_flag | stamp }
  @is_closed = true

  // The first scan may come just after the button opens, so it doesn't count as a millisecond.
  @scans_to_rest = debounce_ms + 1
}

pub fn Latch.open(edit self) { @is_closed = false }

pub fn Latch.is_coming_to_rest(self) -> Bool { not @is_closed and @scans_to_rest > 0 }

// Hands the register to a scan, and empties it.
pub fn Latch.unload(edit self) -> u16 {
  claim result == old @register and stamp_in(@register) is none

  if @is_coming_to_rest() { @scans_to_rest -= 1 }
  replace(edit @register, 0)
}

pub fn stamp_in(register: u16) -> Stamp? {
  if register >= pressed_flag { register - pressed_flag } else { none }
}
