import ./pattern { cut }

// Reads the polylines of an SVG file back as cuts.
pub fn cuts_in(file: Str) -> List<Cut> {
  file.lines().filter_map(line => {
    points = try (try line.strip_prefix(`<polyline points="`)).strip_suffix(`"/>`)
    some(cut(points.split(' ').list().map(pair => {
      (x, y) = pair.cut(',')
      (x.to_int() else panic("no x"), (y else "").to_int() else panic("no y"))
    })))
  })
}

test "the file has each cut and no other, in order" (cuts: List<Cut>, size: PrintSize) {
  file = svg_file(cuts, size)
  expect cuts_in(file).map(it => it.points) == cuts.map(it => it.points)
  expect file.split_text("<polyline").list().size == cuts.size + 1
}

test "the file is at full size, and the fish fits on it" {
  expect svg_file([], :full).contains(`width="264mm" height="176mm" viewBox="-1320 -880 2640 1760"`)
  expect fish.outline.all(point => point.x.abs() < 1310 and point.y.abs() < 870)
}

// site/test/printed.mjs looks at the ink that this file makes in a browser.
test "the file draws the outline, and draws the cuts in black inside it" {
  edge = fish.outline.map(point => "{point.x},{point.y}").join(" ")
  [start, clip, drawn, group, line, ..] =
    svg_file([cut([(0, 0), (5, 9)])], :full).lines() else panic("short")
  expect start.contains(` fill="none" stroke="black" `)
  expect clip == "<clipPath id=\"paper\"><polygon points=\"{edge}\"/></clipPath>"
  expect drawn == "<polygon stroke-width=\"6\" points=\"{edge}\"/>"
  expect group == `<g stroke-width="3" clip-path="url(#paper)">`
  expect line == `<polyline points="0,0 5,9"/>`
}

test "a smaller file differs only in its measures and its strokes" (cuts: List<Cut>) {
  (size, measures, edge, line) = each(
    (PrintSize.three_quarters, `width="198mm" height="132mm"`, 8, 4),
    (PrintSize.half, `width="132mm" height="88mm"`, 12, 6),
  )

  expect svg_file(cuts, size)
    == svg_file(cuts, :full)
      .replace(`width="264mm" height="176mm"`, measures)
      .replace(`<polygon stroke-width="6"`, "<polygon stroke-width=\"{edge}\"")
      .replace(`<g stroke-width="3"`, "<g stroke-width=\"{line}\"")
}

expect PrintSize.all.map(size => file_name(size))
  == ["paper-fish.svg", "paper-fish-75.svg", "paper-fish-50.svg"]
