fn links(pairs: [(Size, Size)]) -> List<Link> {
  pairs.map(((first, second)) => Link { first, second })
}

test "things are grouped by chains of links, in order of their first members" {
  groups = find(7, links([(5, 3), (6, 1), (3, 0), (0, 5), (2, 2)]))
  expect groups.group_of == [0, 1, 2, 0, 3, 0, 1]
  expect groups.leaders == [0, 1, 2, 4]
}

expect find(0, []).count() == 0
expect find(3, []).count() == 3
