// Turns cut paper into nodes that can move.
//
// A patch is the paper in one cell that hangs together there. However small it is, it has a node
// at each corner of the whole cell, and rides on those. A cell that's cut through has a patch for
// each side, so cuts can go anywhere and the mesh still has nothing but squares.
import vectors { Vec2, vec2 }
import ../paper/groups { Link }
import ../paper/pieces { Paper }
import ../paper/shards { Cell, cell_mm }

// The mass of a whole cell of paper is 1.
pub data Node { home: Vec2<F64>, piece: Size, mass: F64 }

// The corners are the top left, top right, bottom left and bottom right. The weight is the share
// of the cell that the patch fills.
pub data Patch { cell: Cell, piece: Size, shards: List<Size>, weight: F64, corners: [Size; 4] }

// Three nodes in a row, which uncut paper tries to keep straight.
pub data Hinge { before: Size, middle: Size, after: Size, weight: F64 }

pub data Mesh { nodes: List<Node>, patches: List<Patch>, hinges: List<Hinge> }

// A sliver is treated as heavier and stiffer than it is, or its nodes would flail.
const least_weight = 0.2

// Two patches in neighboring cells, where the second is to the right of the first or below it.
data Joint { first: Size, second: Size, is_below: Bool }

// The corners that meet at a joint, as (the first patch's, the second's).
fn Joint.shared_corners(self) -> [(Size, Size); 2] {
  if @is_below { [(2, 0), (3, 1)] } else { [(1, 0), (3, 2)] }
}

pub fn Mesh.new(paper: Paper) -> Mesh {
  within_cells = paper.seams
    .filter(seam => paper.shards[seam.first].cell == paper.shards[seam.second].cell)
    .map(seam => seam.link())
  patch_groups = groups.find(paper.shards.size, within_cells)
  var patches = gather_patches(paper, patch_groups)
  joints = find_joints(paper, patch_groups.group_of)
  nodes = share_corners(edit patches, joints.keys())
  Mesh { hinges: hinges_across(joints, patches), nodes, patches }
}

fn gather_patches(paper: Paper, found: groups.Groups) -> List<Patch> {
  var patches = found.leaders.map(leader => Patch {
    cell: paper.shards[leader].cell,
    piece: paper.pieces.group_of[leader],
    shards: [],
    weight: 0.0,
    corners: [0; 4],
  })

  for i, shard in paper.shards {
    edit patch = patches[found.group_of[i]]
    patch.shards.push(i)
    patch.weight += shard.area() / (cell_mm * cell_mm)
  }

  for edit patch in patches { patch.weight = max(patch.weight, least_weight) }
  patches
}

// Gives each joint the length of uncut paper that it has.
fn find_joints(paper: Paper, patch_of: [Size]) -> Map<Joint, F64> {
  var joints = Map<Joint, F64>()
  for seam in paper.seams {
    (one, other) = (paper.shards[seam.first].cell, paper.shards[seam.second].cell)
    if one == other { continue }
    is_in_order = one.column < other.column or one.row < other.row
    (first, second) = if is_in_order {
      (seam.first, seam.second)
    } else {
      (seam.second, seam.first)
    }

    joint = Joint {
      first: patch_of[first],
      second: patch_of[second],
      is_below: one.row != other.row,
    }

    joints.get_or_insert(joint, 0.0) += seam.length()
  }

  joints
}

// Makes one node of the corners that joints bring together.
fn share_corners(edit patches: List<Patch>, joints: [Joint]) -> List<Node> {
  var links = List<Link>()
  for joint in joints {
    for (first, second) in joint.shared_corners() {
      links.push(Link { first: joint.first * 4 + first, second: joint.second * 4 + second })
    }
  }

  shared = groups.find(patches.size * 4, links)
  var nodes = shared.leaders.map(leader => {
    patch = patches[leader / 4]
    Node { home: patch.home_of(leader % 4), piece: patch.piece, mass: 0.0 }
  })

  for i, node in shared.group_of {
    patches[i / 4].corners[i % 4] = node
    nodes[node].mass += patches[i / 4].weight / 4.0
  }

  nodes
}

fn hinges_across(joints: Map<Joint, F64>, patches: [Patch]) -> List<Hinge> {
  var hinges = List<Hinge>()
  for joint, length in joints {
    (first, second) = (patches[joint.first].corners, patches[joint.second].corners)
    weight = max(length / cell_mm, least_weight) / 2.0
    for (far, near) in joint.shared_corners() {
      hinges.push(Hinge { before: first[near], middle: first[far], after: second[far], weight })
    }
  }

  hinges
}

fn Patch.home_of(self, corner: Size) -> Vec2<F64> {
  vec2(F64(@cell.column + corner % 2), F64(@cell.row + corner / 2)) * cell_mm
}

// A point of the paper, as a share of each corner of its patch.
pub data Anchor { corners: [Size; 4], shares: [F64; 4] }

pub fn Patch.anchor(self, home: Vec2<F64>) -> Anchor {
  Vec2 { x, y } = (home - @home_of(0)) / cell_mm
  Anchor { corners: @corners, shares: [(1.0 - x) * (1.0 - y), x * (1.0 - y), (1.0 - x) * y, x * y] }
}

// Returns none if this piece doesn't cover that place on the flat sheet.
pub fn Mesh.anchor_at(self, place: Vec2<F64>, piece: Size, paper: Paper) -> Anchor? {
  cell = Cell.at(place)
  for patch in @patches {
    if patch.cell != cell or patch.piece != piece { continue }
    if patch.shards.any(shard => paper.shards[shard].covers(place)) { return patch.anchor(place) }
  }

  none
}

// Where an anchor is on the flat sheet.
pub fn Mesh.place_of(self, anchor: Anchor) -> Vec2<F64> {
  var total = Vec2<F64>.zero()
  for i, node in anchor.corners { total += @nodes[node].home * anchor.shares[i] }
  total
}

pub fn Mesh.piece_of(self, anchor: Anchor) -> Size { @nodes[anchor.corners[0]].piece }

// Blends a value that each node has, such as its position.
pub fn Anchor.blend(self, values: [vectors.Vec3<F64>]) -> vectors.Vec3<F64> {
  var total = vectors.Vec3<F64>.zero()
  for i, node in @corners { total += values[node] * @shares[i] }
  total
}
