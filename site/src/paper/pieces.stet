// Works out the pieces that a pattern of cuts leaves.
import vectors { Vec2 }
import ./groups { Groups, Link }
import ./pattern { Cut }
import ./seams { Rim, Seam }
import ./shards { Shard }

// The fish after its cuts. Each group of shards is one piece.
pub type Paper {
  pub readonly shards: List<Shard>,
  pub readonly seams: List<Seam>,
  pub readonly rims: List<Rim>,
  pub readonly pieces: Groups,
}
  // Two shards are in the same piece just when a chain of seams joins them.
  claim groups.are_groups_of(@pieces, @shards.size, @seams.map(seam => seam.link()))

// An area is in square millimeters, and the spot is somewhere on the piece, near its middle.
pub data Piece { area: F64, spot: Vec2<F64> }

spec fn is_uncut(seam: Seam, cuts: [Cut]) -> Bool {
  every cut in cuts {
    every i in 1..cut.points.size { not seam.is_cut_by(cut.points[i - 1], cut.points[i]) }
  }
}

pub fn Paper.new(cuts: [Cut]) -> Paper {
  // No cut runs through a shard, so each shard is whole.
  claim every shard in result.shards {
    every cut in cuts {
      every i in 1..cut.points.size {
        cut.points[i - 1] == cut.points[i] or shard.is_clear_of(cut.points[i - 1], cut.points[i])
      }
    }
  }

  // A seam is a length of side that two shards share, and that no cut runs along. So nothing is
  // held together across a cut.
  claim every seam in result.seams { seam.is_between(result.shards) and is_uncut(seam, cuts) }

  // Any such length keeps its shards in one piece, however short it is. So nothing comes loose
  // unless it's been cut loose.
  claim every seam: Seam {
    if seam.is_between(result.shards) and is_uncut(seam, cuts) {
      result.pieces.group_of[seam.first] == result.pieces.group_of[seam.second]
    }
  }

  segments = shards.segments_of(cuts)
  parts = shards.split_along(shards.blank_fish(), segments)
  found = seams.find(parts, segments)
  links = found.seams.map(seam => seam.link())
  Paper {
    pieces: groups.find(parts.size, links),
    shards: parts,
    seams: found.seams,
    rims: found.rims,
  }
}

// The rims around the outside of a piece, once the others have gone. Its slits and holes aren't
// among them.
pub fn Paper.edge_of(self, piece: Size) -> List<Rim> {
  // What's around the fish counts as one more piece, and takes in those that it touches.
  outside = @pieces.count()
  sides = @rims.map(rim => Link {
    first: @pieces.group_of[rim.shard],
    second: rim.beyond.map(shard => @pieces.group_of[shard]) else outside,
  })

  gaps = groups.find(outside + 1, sides.filter(it => it.first != piece and it.second != piece))
  var edge = List<Rim>()
  for i, side in sides {
    if side.first == piece and gaps.group_of[side.second] == gaps.group_of[outside] {
      edge.push(@rims[i])
    }
  }

  edge
}

pub fn Paper.measure_pieces(self) -> List<Piece> {
  claim result.size == @pieces.count()

  var members = List.filled(@pieces.count(), List<Piece>())
  for i, shard in @shards {
    members[@pieces.group_of[i]].push(Piece { area: shard.area(), spot: shard.middle() })
  }

  members.map(parts => combine(parts))
}

// A ring's center isn't on the ring, so the spot is that of the part that's nearest to the center.
fn combine(parts: [Piece]) -> Piece {
  var area = 0.0, moment = Vec2<F64>.zero()
  for part in parts {
    area += part.area
    moment += part.spot * part.area
  }

  nearest = parts.min_by(part => (part.spot * area - moment).length_squared().ordered_bits())
    else panic("no piece is empty")
  Piece { area, spot: nearest.spot }
}

// The largest piece stays on the window, and the others are loose.
pub fn Paper.loose_pieces(self) -> List<Piece> {
  claim result.size == @pieces.count() - 1

  var all = @measure_pieces()
  _ = all.remove(largest(all))
  all
}

pub fn largest(pieces: [Piece]) -> Size {
  claim every piece in pieces { not (piece.area > pieces[result].area) }

  var best: Size = 0
  for i, piece in pieces {
    if piece.area > pieces[best].area { best = i }
  }

  best
}
