// Sorts numbered things into the groups that links hold together.
//
// The claims here speak of dye, which soaks along every link. Two things are held together just
// when there's no way to dye them different colors.

pub data Link { first: Size, second: Size }

// The groups are numbered from 0, and each has a leader, which is its first member.
pub data Groups { group_of: List<Size>, leaders: List<Size> }

pub fn Groups.count(self) -> Size { @leaders.size }

// Everything that's linked has the same color.
spec fn is_soaked(colors: [Size], links: [Link]) -> Bool {
  every link in links { colors.get(link.first) == colors.get(link.second) }
}

// What it means for `found` to be the groups of `size` things.
pub spec fn are_groups_of(found: Groups, size: Int, links: [Link]) -> Bool {
  // Everything is in one of the groups, and no group is empty or counted twice.
  found.group_of.size == size
    and (every group in found.group_of { group < found.count() })
    and (every group, leader in found.leaders { found.group_of.get(leader) == some(Size(group)) })
    // Linked things are never in different groups.
    and is_soaked(found.group_of, links)
    // Things are never in one group unless a chain of links joins them.
    and every colors: List<Size> {
      if colors.size == size and is_soaked(colors, links) {
        every i in 0..size { colors[i] == colors[found.leaders[found.group_of[i]]] }
      }
    }
}

pub fn find(size: Size, links: [Link]) -> Groups {
  require links.all(link => link.first < size and link.second < size)
  claim are_groups_of(result, size, links)

  var parents = List.filled_by(size, i => Size(i))
  for at, link in links {
    // The trees allow just the colorings that the links so far allow.
    invariant every colors: List<Size> {
      if colors.size == size { follows(colors, parents) == is_soaked(colors, links[..at]) }
    }

    join(edit parents, link)
  }

  number_trees(parents)
}

// Each thing points to an earlier one in its group, or to itself if it's the root of a tree.
spec fn is_forest(parents: [Size]) -> Bool {
  every i, parent in parents { parent <= i }
}

spec fn follows(colors: [Size], parents: [Size]) -> Bool {
  colors.size == parents.size and every i, parent in parents { colors.get(parent) == colors[i] }
}

fn join(edit parents: List<Size>, link: Link) {
  proved require is_forest(parents) and link.first < parents.size and link.second < parents.size
  claim parents.size == old parents.size and is_forest(parents)
  claim every colors: List<Size> {
    follows(colors, parents)
      == (follows(colors, old parents) and colors[link.first] == colors[link.second])
  }

  (first, second) = (root_of(parents, link.first), root_of(parents, link.second))
  parents[max(first, second)] = min(first, second)
}

fn root_of(parents: [Size], member: Size) -> Size {
  proved require is_forest(parents) and member < parents.size
  claim result < parents.size and parents[result] == result
  claim every colors: List<Size> {
    if follows(colors, parents) { colors[result] == colors[member] }
  }

  var at = member
  while parents[at] != at { at = parents[at] }

  at
}

fn number_trees(parents: [Size]) -> Groups {
  proved require is_forest(parents)
  claim follows(result.group_of, parents)
  claim every group in result.group_of { group < result.count() }
  claim every group, leader in result.leaders {
    leader < parents.size and result.group_of[leader] == group
  }

  claim every colors: List<Size> {
    if follows(colors, parents) {
      every i in 0..parents.size { colors[i] == colors[result.leaders[result.group_of[i]]] }
    }
  }

  var group_of = List<Size>(), leaders = List<Size>()
  for at, parent in parents {
    invariant group_of.size == at
    invariant every i in 0..at {
      group_of[i] < leaders.size and group_of[i] == group_of[parents[i]]
    }

    if parent == at {
      group_of.push(leaders.size)
      leaders.push(at)
    } else {
      group_of.push(group_of[parent])
    }
  }

  Groups { group_of, leaders }
}
