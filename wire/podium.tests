import bytes

test "a bounce keeps the first contact's stamp, which is handed over once" {
  var latch = Latch()
  latch.close(0, 1)
  latch.open()
  latch.close(9, 1)
  expect stamp_in(latch.unload()) == 0
  expect stamp_in(latch.unload()) is none
}

test "a contact is a new press only after the button has rested" {
  debounce_ms = each(1, 20, 254)
  scans = debounce_ms + each(0, 1)
  var latch = Latch()
  latch.close(7, u8(debounce_ms))
  latch.open()
  for _ in 0..scans { _ = latch.unload() }
  latch.close(32_767, u8(debounce_ms))
  expect stamp_in(latch.unload()) == if scans > debounce_ms { 32_767 } else { none }
}

test "a button that bounces as it's let go after a long hold isn't pressed again" {
  var latch = Latch()
  latch.close(7, 20)
  for _ in 0..1000 { _ = latch.unload() }
  latch.open()
  latch.close(8, 20)
  expect stamp_in(latch.unload()) is none
}

// The measure is rounded up to an allocation's size, so this compares two large arrays.
test "a podium's latch and debouncer fit in four bytes" {
  expect bytes.memory_size([Latch(); 1024]) == bytes.memory_size([u32(0); 1024])
}
