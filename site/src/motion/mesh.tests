import vectors { Vec3 }
import ../paper/pattern { Cut, cut }
import ../paper/samples { awkward_cuts }

fn nodes_at(mesh: Mesh, x: F64, y: F64) -> Size {
  mesh.nodes.count(node => node.home == vec2(x, y))
}

test "the two sides of a slit have their own nodes, and meet at its ends" {
  mesh = Mesh(Paper([cut([(20, -220), (20, 220)])]))
  expect nodes_at(mesh, 0.0, 0.0) == 2 and nodes_at(mesh, 4.0, 16.0) == 2
  expect nodes_at(mesh, 0.0, 20.0) == 1 and nodes_at(mesh, 8.0, 0.0) == 1
}

test "a hinge's nodes are in a straight row" {
  mesh = Mesh(Paper([cut([(20, -220), (170, 220)])]))
  for hinge in mesh.hinges {
    (before, after) = (mesh.nodes[hinge.before].home, mesh.nodes[hinge.after].home)
    expect before.mix(after, 0.5) == mesh.nodes[hinge.middle].home
    expect (after - before).length() == 2.0 * cell_mm
  }
}

test "an anchor blends its corners' homes into its own" {
  mesh = Mesh(Paper([]))
  patch =
    mesh.patches.first_where(it => it.cell == Cell { column: -3, row: 2 }) else panic("no patch")
  homes = mesh.nodes.map(node => Vec3.of(node.home, 0.0))
  expect (patch.anchor(vec2(-11.0, 10.5)).blend(homes).xy() - vec2(-11.0, 10.5)).length() < 1e-9
}

fn expect_same_pieces(paper: Paper) {
  mesh = Mesh(paper)
  var links = List<Link>()
  for patch in mesh.patches {
    for node in patch.corners {
      expect mesh.nodes[node].piece == patch.piece
      links.push(Link { first: patch.corners[0], second: node })
    }
  }

  expect groups.find(mesh.nodes.size, links).count() == paper.pieces.count()
}

type Near = Int where -700 <= it <= 700

test "the mesh comes apart into just the pieces that are counted" (points: List<(Near, Near)>) {
  if points.size < 2 { return }
  expect_same_pieces(Paper([cut(points[..min(points.size, 12)].map(((x, y)) => (Int(x), Int(y))))]))
}

test "the mesh comes apart in the same way when the cuts crowd the edge" (seed: u64) {
  set_time_limit(120s)
  expect_same_pieces(Paper(awkward_cuts(seed)))
}
