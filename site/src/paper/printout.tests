import ./pattern { cut }

// Reads the polylines of an SVG file back as cuts.
pub fn cuts_in(file: Str) -> List<Cut> {
  file.lines().filter_map(line => {
    points = try (try line.strip_prefix(`<polyline points="`)).strip_suffix(`"/>`)
    some(cut(points.split(' ').list().map(pair => {
      (x, y) = pair.cut(',')
      (x.to_int() else panic("no x"), (y else "").to_int() else panic("no y"))
    })))
  })
}

test "the file has each cut and no other, in order" (cuts: List<Cut>) {
  file = svg_file(cuts)
  expect cuts_in(file) == cuts
  expect file.split_text("<polyline").list().size == cuts.size + 1
}

test "the file is at full size, and the fish fits on it" {
  expect svg_file([]).contains(`width="264mm" height="176mm" viewBox="-1320 -880 2640 1760"`)
  expect fish.outline.all(point => point.x.abs() < 1310 and point.y.abs() < 870)
}
