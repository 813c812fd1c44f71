test "a load pulse reaches a far podium later, and finds its counter behind" {
  var chain = Chain.new([0, 5000], 20)
  for podium in 0..2 {
    chain.add_edge(podium, Edge { at: 1_002_000, is_closed: true })
  }

  chain.load(1_000_000)
  expect chain.registers == [0, 0x8000 + 9970]
  chain.load(2_000_000)
  expect chain.registers == [0x8000 + 10_020, 0]
}

test "an echo crosses every cable up to its podium twice" {
  chain = Chain.new([120, 310], 20)
  expect not chain.has_echoed(1, 8) and chain.has_echoed(1, 9)
}

test "the chain shifts as a row of flip-flops does" (stamps: List<timing.Stamp?>) {
  var chain = Chain.new(List.filled(stamps.size, u32(0)), 20), flip_flops = List<u16>()
  for podium, stamp in stamps {
    if stamp is some(ticks) {
      chain.add_edge(podium, Edge { at: Int(ticks) * 100, is_closed: true })
      for bit in 0..15 { flip_flops.push((ticks >> bit) & 1) }
      flip_flops.push(1)
    } else {
      flip_flops.grow_by(16, 0)
    }
  }

  chain.load(3_276_800)
  for _ in 0..flip_flops.size + 3 {
    var carried: u16 = 0
    for edit flip_flop in flip_flops { swap(edit carried, edit flip_flop) }
    expect chain.shift() == carried
  }
}
