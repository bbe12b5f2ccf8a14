// The thin bridges that a widening found when it began.
import ./bridges { Body }
import ./pairs { Pair }
import ./sizes { PrintSize }
import ./tracks { Track, Tracks }

// What a track is part of. If several cuts run along it, the first stands for them all.
type Owner = edge | cut(Size)

fn owner_of(track: Track) -> Owner {
  if track.is_edge() { :edge } else { :cut(track.cuts[0]) }
}

pub type Backlog {
  // The pairs that had a thin bridge, and may still have one.
  pairs: Set<Pair> = Set(),

  // The cuts that one of those bridges ended on.
  thin_cuts: Set<Size> = Set(),

  // Each two owners that met at one of those bridges, both ways round.
  partners: Set<(Owner, Owner)> = Set(),
}

pub fn Backlog.new(tracks: Tracks, body: Body, size: PrintSize) -> Backlog {
  var found = Backlog {}
  for pair in tracks.pairs(bridges.sound_gap(size)) {
    for bridge in bridges.between(pair.0, pair.1, tracks, body, size) {
      found.pairs.add(pair)
      here = tracks.cut_at(bridge.one.center()) + tracks.cut_at(bridge.other.center())
      for track in here {
        found.thin_cuts.extend(tracks.all[track].cuts)
        for other in here {
          found.partners.add((owner_of(tracks.all[track]), owner_of(tracks.all[other])))
        }
      }
    }
  }

  found
}

pub fn Backlog.in_order(self) -> List<Pair> { pairs.in_order(@pairs) }

pub fn Backlog.has(self, pair: Pair) -> Bool { @pairs.has(pair) }

pub fn Backlog.cross_off(edit self, pair: Pair) { @pairs.swap_remove(pair) }

// A track may only be closed if every cut along it had a thin bridge.
pub fn Backlog.may_close(self, track: Track) -> Bool {
  not track.is_edge() and track.cuts.all(cut => @thin_cuts.has(cut))
}

// Whether the owners of these tracks were already too near each other, here or anywhere else.
pub fn Backlog.are_partners(self, one: Track, other: Track) -> Bool {
  @partners.has((owner_of(one), owner_of(other)))
}
