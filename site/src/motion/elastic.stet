// How paper resists being stretched and bent. Lengths are in millimeters, and times in seconds.
//
// Nothing here tells a strip how far to tilt. Stretching is over a thousand times as hard as
// bending, so a slit sheet that's pulled finds it easier to twist out of the page.
import vectors { Vec3, vec3 }
import ../paper/shards { cell_mm }
import ./equations { Matrix }
import ./mesh { Mesh, Patch }

const stretch_stiffness = 20_000_000.0
const bend_stiffness = 60_000.0

// How hard a patch resists becoming a trapezoid, beside how hard it resists becoming longer.
const taper_share = 0.3

// A blade leaves one lip of a slit a little proud of the other, so a pull has a slight twist to it.
// That makes neighboring strips buckle the same way, as they do in real paper.
const burr_twist = 2400.0

// What each corner adds to a patch's width, to its height, and to its warp.
const across_shares = [-0.5, 0.5, -0.5, 0.5]
const down_shares = [-0.5, -0.5, 0.5, 0.5]
const warp_shares = [0.5, -0.5, -0.5, 0.5]

// The mean of a patch's two sides in each direction, and how far it is from a parallelogram.
pub data Shape { across: Vec3<F64>, down: Vec3<F64>, warp: Vec3<F64> }

pub fn shape_of(patch: Patch, positions: [Vec3<F64>]) -> Shape {
  (top_left, top_right) = (positions[patch.corners[0]], positions[patch.corners[1]])
  (bottom_left, bottom_right) = (positions[patch.corners[2]], positions[patch.corners[3]])
  Shape {
    across: (top_right - top_left + bottom_right - bottom_left) * 0.5,
    down: (bottom_left - top_left + bottom_right - top_right) * 0.5,
    warp: (top_left - top_right - bottom_left + bottom_right) * 0.5,
  }
}

// This points toward the viewer while the patch lies flat.
pub fn Shape.normal(self) -> Vec3<F64> { @across.cross(@down).normalize_or_zero() }

// The nearest shape in which the paper isn't stretched. It's a square of the right size, turned by
// the polar decomposition, and it may still be twisted.
fn Shape.unstretched(self) -> Shape {
  perpendicular = @across.cross(@down)
  area = max(perpendicular.length(), 1e-6)
  (width, height, skew) = (@across.length_squared(), @down.length_squared(), @across.dot(@down))
  scale = cell_mm / (area * (width + height + 2.0 * area).sqrt())
  Shape {
    across: (@across * (height + area) - @down * skew) * scale,
    down: (@down * (width + area) - @across * skew) * scale,
    warp: perpendicular * (perpendicular.dot(@warp) / (area * area)),
  }
}

// The patch's unstretched square, shrunk by a share of however much the patch is squeezed. It's
// never any longer, in any direction, so paper that gives is as hard to stretch as ever.
fn Shape.gathered(self, square: Shape, give: F64) -> Shape {
  area = cell_mm * cell_mm
  (wide, tall) = (square.across.dot(@across) / area, square.down.dot(@down) / area)
  (strain, lean) = ((wide + tall) / 2.0 - 1.0, (wide - tall) / 2.0)
  skew = square.across.dot(@down) / area

  // The principal strains are this far to each side of their mean.
  spread = max((lean * lean + skew * skew).sqrt(), 1e-12)
  (greater, lesser) = (min(strain + spread, 0.0) * give, min(strain - spread, 0.0) * give)
  (even, uneven) = (1.0 + (greater + lesser) / 2.0, (greater - lesser) / (2.0 * spread))
  Shape {
    across: square.across * (even + uneven * lean) + square.down * (uneven * skew),
    down: square.down * (even - uneven * lean) + square.across * (uneven * skew),
    warp: square.warp.mix(@warp, give),
  }
}

// Each piece has a tautness, from 0 if it's slack to 1 if it's pulled. It also has a give, from 0
// if it's as hard to squeeze as to stretch, to 1 if it gathers freely.
pub fn add_forces(
  mesh: Mesh,
  positions: [Vec3<F64>],
  tautness: [F64],
  give: [F64],
  edit forces: List<Vec3<F64>>,
) {
  for patch in mesh.patches {
    shape = shape_of(patch, positions)
    var goal = shape.unstretched()
    if give[patch.piece] > 0.0 { goal = shape.gathered(goal, give[patch.piece]) }
    twist = vec3(0.0, 0.0, burr_twist * tautness[patch.piece])
    across = (goal.across - shape.across) * stretch_stiffness + twist
    down = (goal.down - shape.down) * stretch_stiffness
    warp = (goal.warp - shape.warp) * (stretch_stiffness * taper_share)
      - shape.warp * (bend_stiffness * 4.0)
    for i, node in patch.corners {
      forces[node] += (across * across_shares[i] + down * down_shares[i] + warp * warp_shares[i])
        * patch.weight
    }
  }

  for hinge in mesh.hinges {
    bend = positions[hinge.before] + positions[hinge.after] - positions[hinge.middle] * 2.0
    force = bend * (bend_stiffness * hinge.weight)
    forces[hinge.before] -= force
    forces[hinge.middle] += force * 2.0
    forces[hinge.after] -= force
  }
}

// How the stretching forces change as the nodes move. Bending is too gentle to need this.
pub fn add_stiffness(mesh: Mesh, edit matrix: Matrix) {
  for patch in mesh.patches {
    for i in 0..4 {
      for k in 0..=i {
        share = across_shares[i] * across_shares[k]
          + down_shares[i] * down_shares[k]
          + warp_shares[i] * warp_shares[k] * taper_share
        matrix.add(patch.corners[i], patch.corners[k], share * stretch_stiffness * patch.weight)
      }
    }
  }
}
