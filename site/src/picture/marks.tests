import ../paper/bridges { bridges_of }
import ../paper/samples { crowded_cuts, square }
import ../paper/sizes { PrintSize }
import ../paper/steps

test "a strip has one ring, corners and all" {
  expect ring_middles(bridges_of([square(-400, -100, 200), square(-190, -100, 200)])).size == 1
}

test "all of every thin bridge is inside a ring, however crowded they are" (seed: u64) {
  thin = bridges_of(crowded_cuts(seed), size: each(PrintSize.all))
  middles = ring_middles(thin)
  for bridge in thin {
    ends = [bridge.middle().from, bridge.middle().to]
    expect middles.any(it => ends.all(end => steps.distance(end, it.from, it.to) < ring_mm - 0.8))
  }
}
