// Compares the count of pieces with an exact model that takes any cuts at all. It draws the outline
// and the cuts as one graph, and counts its faces. It shares only the outline with the real count.
import random
import ./fish
import ./pattern { Cut, Point, cut }
import ./pieces { Paper }
import ./samples { any_path, any_tool, awkward_cuts, corner }
import ./stamps { Settings }

// The place (x / scale, y / scale), in lowest terms.
type Vertex = (Int, Int, Int)

// A share of the way along a step. The bottom is positive.
data Share { top: Int, bottom: Int }

data Step { x: Int, y: Int, across: Int, down: Int }

fn steps_along(points: [Point]) -> List<Step> {
  List
    .filled_by(points.size - 1, i => {
      (from, to) = (points[i], points[i + 1])
      Step { x: from.x, y: from.y, across: to.x - from.x, down: to.y - from.y }
    })
    .filter(step => (step.across, step.down) != (0, 0))
}

fn Step.at(self, share: Share) -> Vertex {
  x = @x * share.bottom + @across * share.top
  y = @y * share.bottom + @down * share.top
  divisor = x.gcd(y).gcd(share.bottom)
  (x / divisor, y / divisor, share.bottom / divisor)
}

// Where another step crosses this one or touches it. If they overlap, it's where the other ends.
fn Step.meetings(self, other: Step) -> List<Share> {
  (x, y) = (other.x - @x, other.y - @y)
  turn = @across * other.down - @down * other.across
  if turn != 0 {
    sign = if turn > 0 { 1 } else { -1 }
    there = (x * @down - y * @across) * sign
    if there < 0 or there > turn * sign { return [] }
    return [Share { top: (x * other.down - y * other.across) * sign, bottom: turn * sign }]
  }

  if x * @down != y * @across { return [] }
  [(x, y), (x + other.across, y + other.down)].map(end => Share {
    top: end.0 * @across + end.1 * @down,
    bottom: @across * @across + @down * @down,
  })
}

// Either answer will do for a place on the outline, whose edges are in the graph anyway.
fn is_inside(vertex: Vertex, outline: [Step]) -> Bool {
  (x, y, scale) = vertex
  crossings = outline.count(step => {
    (from_start, from_end) = (y - step.y * scale, y - (step.y + step.down) * scale)
    turn = step.across * from_start - step.down * (x - step.x * scale)
    (from_start < 0) != (from_end < 0) and (turn > 0) == (step.down > 0)
  })

  crossings % 2 == 1
}

// The outline, and the parts of the cuts that are inside it, broken wherever two of them meet.
fn edges_of(cuts: [Cut]) -> Set<(Vertex, Vertex)> {
  outline = steps_along(fish.outline)
  steps = outline + cuts.flat_map(it => steps_along(it.points))
  var edges = Set<(Vertex, Vertex)>()
  for number, step in steps {
    var stops = steps.flat_map(other => step.meetings(other)).filter(it => 0 <= it.top <= it.bottom)
    stops.sort_with((first, second) => first.top * second.bottom < second.top * first.bottom)
    for i in 1..stops.size {
      (start, end) = (stops[i - 1], stops[i])
      (from, to) = (step.at(start), step.at(end))
      between = step.at(Share { top: start.top + end.top, bottom: start.bottom + end.bottom })
      if from != to and (number < outline.size or is_inside(between, outline)) {
        edges.add(if from < to { (from, to) } else { (to, from) })
      }
    }
  }

  edges
}

// An edge makes a new face just when its ends were already connected.
pub fn count_by_faces(cuts: [Cut]) -> Int {
  var parents = Map<Vertex, Vertex>(), faces = 0
  for (from, to) in edges_of(cuts) {
    (one, other) = (root_of(from, parents), root_of(to, parents))
    if one == other { faces += 1 } else { parents[other] = one }
  }

  faces
}

fn root_of(vertex: Vertex, parents: Map<Vertex, Vertex>) -> Vertex {
  var root = vertex
  while parents.get(root) is some(parent) { root = parent }
  root
}

test "both counts are right for cuts that end on the edge, touch it or run along it" {
  inner = (-600, 0)
  other_inner = (-400, 100)
  along = List.filled_by(9, i => corner(20 + i))
  cases: List<(List<(Int, Int)>, Int)> = [
    ([corner(20), inner, other_inner], 1),
    ([corner(20), inner, corner(24)], 2),
    ([corner(20), inner, other_inner, corner(20)], 2),
    ([corner(20), inner, corner(24), other_inner, corner(28)], 3),
    (along, 1),
    (along + [inner], 1),
    ([inner] + along + [other_inner], 1),
    ([inner] + along + [inner], 2),
    (fish.outline.map(point => (Int(point.x), Int(point.y))), 1),
  ]

  for (points, expected) in cases {
    expect count_by_faces([cut(points)]) == expected
    expect Paper([cut(points)]).pieces.count() == expected
  }
}

test "bent cuts at the edge leave as many pieces as their graph has faces" (seed: u64) {
  set_time_limit(120s)
  cuts = awkward_cuts(seed)
  expect Paper(cuts).pieces.count() == count_by_faces(cuts)
}

test "any cuts at all leave as many pieces as their graph has faces" (cuts: List<Cut>) {
  set_time_limit(120s)
  expect Paper(cuts).pieces.count() == count_by_faces(cuts)
}

test "stamps and strokes on top of each other leave as many pieces as there are faces" {
  set_time_limit(120s)
  var dice = random.new(u64(each(0..12))), cuts = List<Cut>()
  for _ in 0..3 {
    path = any_path(280.0, edit dice, size: 5)
    cuts += any_tool(edit dice).cuts(path, Settings {})
  }

  expect Paper(cuts).pieces.count() == count_by_faces(cuts)
}
