test stamp_at {
  0, 0         => 0
  199, 0       => 1
  1000, 300    => 7
  3_276_799, 0 => 32_767
  3_276_800, 0 => 0
  0, 1         => 32_767
}

test unwrap {
  5, 10_000      => 5
  32_767, 40_000 => 32_767
  0, 40_000      => 32_768
  32_767, 0      => -1
}

test "a smaller stamp is the later press if the counter wrapped between them" {
  expect measured_time(2, 40_000, 0) - measured_time(32_766, 40_000, 0) == 400
}

test "a smaller stamp is the later press if its cable is long enough" {
  expect measured_time(90, 10_000, 40) - measured_time(100, 10_000, 0) == 1000
}
