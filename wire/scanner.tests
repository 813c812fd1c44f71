import ./button { Edge }

const frame = timing.second / 60

// Six of the longest still fit in a frame, and make a chain that's longer than two counter wraps.
type Cable = u32 where it <= 1_300_000
type Cables = List<Cable> where 1 <= it.size <= 6

fn chain_of(cables: [Cable]) -> Chain { Chain.new(cables.map(cable => u32(cable)), 20) }

test "each delay is measured to within half a tick" (cables: Cables) {
  delays = Scanner.new(chain_of(cables), frame).delays()
  expect delays.size == cables.size
  for podium, delay in delays {
    expect 0 <= cables[..podium + 1].sum(cable => Int(cable)) - delay < 50
  }
}

test "a chain is refused only if it's empty, or too large for a scan or a frame" {
  expect Scanner.new(Chain.new([], 20), frame) fails :no_podiums
  expect Scanner.new(Chain.new([0; 625], 20), frame) succeeds
  expect Scanner.new(Chain.new([0; 626], 20), frame) fails :too_many_podiums
  expect Scanner.new(Chain.new([7_832_000], 20), frame) succeeds
  expect Scanner.new(Chain.new([7_833_000], 20), frame) fails :too_slow
  expect Scanner.new(Chain.new([0xffff_ffff; 625], 20), frame) fails :too_slow
}

test "a press is collected once, timed to 150 ns, and settled in time" (
  cables: Cables,
  pick: u8,
  scan: u8,
  offset: u32,
) {
  podium = Int(pick) % cables.size
  time = Int(scan) * scan_period + Int(offset) % scan_period
  var chain = chain_of(cables), scanner = Scanner.new(chain, frame)
  chain.add_edge(podium, Edge { at: time, is_closed: true })

  presses = scanner.run_until(edit chain, time + scanner.settle_time())
  expect presses.map(press => press.podium) == [podium]
  expect time < presses[0].at <= time + 150
  expect presses[0].at <= scanner.settled_until()

  expect scanner.run_until(edit chain, time + 3 * frame).is_empty()
}

test "a far press that arrives ahead of an earlier near one isn't settled yet" {
  var chain = Chain.new([0, 5000], 20), scanner = Scanner.new(chain, frame)
  chain.add_edge(0, Edge { at: 1_000_000, is_closed: true })
  chain.add_edge(1, Edge { at: 1_002_000, is_closed: true })
  presses = scanner.run_until(edit chain, 1_500_000)
  expect presses == [Press { podium: 1, at: 1_002_150, stamp: 9970 }]
  expect scanner.settled_until() == 999_700
}
