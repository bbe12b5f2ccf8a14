import math
import ../paper/fish
import ../paper/pattern { Cut, cut }
import ../paper/samples { awkward_cuts }

fn span_after(cuts: [Cut]) -> Span {
  paper = Paper(cuts)
  mesh = Mesh(paper)
  holds = [vectors.vec2(-50.0, 1.0), vectors.vec2(50.0, 1.0)].map(place => {
    mesh.anchor_at(place, 0, paper) else panic("the body is the first piece")
  })

  between(holds, paper, mesh)[0]
}

test "fibers run the whole way between two holds, even past a cut that nearly reaches them" {
  span = span_after(each(List<Cut>(), [cut([(0, 11), (0, 400)])]))
  expect span.length.is_near(100.0, 1e-9)
  expect math.sum_of(span.fibers, fiber => fiber.length).is_near(100.0, 1e-9)
}

test "no fiber holds a cut shut" {
  slit = each(
    cut([(0, 9), (0, 400)]),
    cut([(-20, -200), (0, 10), (-20, 200)]),
    cut([(0, 0), (40, 0), (20, 30), (0, 0)]),
  )

  span = span_after([slit])
  expect span.fibers.is_empty() and span.length.is_near(100.0, 1e-9)
}

test "even the thinnest slivers at the edge can be held" (seed: u64) {
  set_time_limit(120s)
  paper = Paper(awkward_cuts(seed))
  mesh = Mesh(paper)
  for shard in paper.shards.sorted_by(it => it.area().ordered_bits())[..5] {
    piece = paper.pieces.group_of[paper.shards.find(shard) else panic("it's one of them")]
    hold = mesh.anchor_at(shard.middle(), piece, paper) else panic("a shard covers its middle")
    expect ways.shortest(mesh.place_of(hold), vectors.vec2(0.0, 0.0)).size >= 2
    expect fish.covers(mesh.place_of(hold))
  }
}
