// A record of what one mend has closed, so that it can be followed up or undone.
import ./pairs { Pair }
import ./pattern { Point }
import ./steps { Step }

pub data Changes {
  // The steps that each changed track had before the mend.
  before: Map<Size, List<Step>> = Map(),

  // The ends that the mend has made or taken away, from the oldest.
  ends: Set<Point> = Set(),

  // The pairs whose bridges may have changed since they were last searched.
  unchecked: Set<Pair> = Set(),
}

pub fn Changes.record(edit self, track: Size, before: [Step], after: [Step]) {
  if not @before.has(track) { @before[track] = before.list() }
  (old_ends, new_ends) = (ends_of(before), ends_of(after))
  @ends.extend(old_ends.filter(it => not new_ends.has(it)))
  @ends.extend(new_ends.filter(it => not old_ends.has(it)))
}

fn ends_of(all: [Step]) -> List<Point> { all.flat_map(step => [step.from, step.to]) }
