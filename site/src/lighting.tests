// Compares the canvas's pixels with the same paper, as it's worked out away from the page.
import test_tabs { BrowserTab, wait }
import vectors { Vec2, vec2 }
import ./helpers { open_page, wide }
import ./motion/sheet { Room }
import ./paper/designs { Design }
import ./paper/steps
import ./picture/colors
import ./picture/facets { Facet, Shading }
import ./picture/polygons { Polygon }
import ./picture/shadow
import ./toy { Scene }

with test_tabs

// In still air a net that's held open comes to rest, so it doesn't matter which frame is showing.
fn open_net() -> (BrowserTab, Scene) {
  var fish = toy.cut_out(Design.net.pattern().cuts)
  for _ in 0..210 { toy.play(edit fish, 1.0 / 30.0, :held_open, Room {}) }

  tab = open_page()
  tab.set_reduced_motion(true)
  tab.reload()
  tab.click("Stretch it")
  wait(7s)
  (tab, toy.look(fish))
}

// Colors blend at an edge, so no pixel is read within this many millimeters of one.
const margin = 0.8

fn comes_near(facet: Facet, place: Vec2<F64>) -> Bool {
  facet.skin.paper.any(polygon => {
    [vec2(1.0, 0.0), vec2(-1.0, 0.0), vec2(0.0, 1.0), vec2(0.0, -1.0)].all(way => {
      polygon.corners.any(corner => (corner - place).dot(way) < margin)
    })
  })
}

fn is_well_inside(polygon: Polygon, place: Vec2<F64>) -> Bool {
  corners = polygon.corners
  depths = List.filled_by(corners.size, i => {
    (corners[(i + 1) % corners.size] - corners[i]).normalize_or_zero().cross(place - corners[i])
  })

  depths.all(depth => depth > margin) or depths.all(depth => depth < -margin)
}

// A place where nothing but one facet's red paper shows, and the tone that it should have there.
data Sample { place: Vec2<F64>, tone: F64, shading: Shading }

// These are in order, from the darkest to the lightest.
fn samples_of(scene: Scene) -> List<Sample> {
  var samples = List<Sample>()
  for i, facet in scene.facets {
    [polygon] = facet.skin.paper else continue
    shading = facet.shading
    for corner in polygon.corners {
      place = polygon.middle().mix(corner, 0.4)
      if not facet.skin.gold.is_empty() or not is_well_inside(polygon, place) { continue }

      // The polygon overlaps its neighbors, so a pale rim is drawn a little inside it.
      if facet.skin.rims.any(((from, to)) => steps.distance(place, from, to) < margin) { continue }
      if scene.facets[i + 1..].any(nearer => comes_near(nearer, place)) { continue }
      if scene.clips.any(clip => (clip.on_paper - place).length() < 15.0) { continue }
      tone = shading.tone + shading.slope.dot(place - shading.middle)
      samples.push(Sample { place, tone, shading })
    }
  }

  samples.sorted_by(sample => sample.tone.ordered_bits())
}

// Picks some evenly, including the first and the last.
fn spread<T: Copy>(all: [T], count: Size) -> List<T> {
  List.filled_by(count, i => all[i * (all.size - 1) / (count - 1)])
}

// A brightness is the sum of red, green and blue. This is that of paper that lies flat.
const flat_brightness = 211 + 30 + 37

fn Sample.shown_brightness(self, tab: BrowserTab) -> Int {
  color = wide(tab).color_at(@place.x, @place.y)
  color.r + color.g + color.b
}

fn Sample.wanted_brightness(self) -> Int {
  text = colors.at(colors.red, @tone)
  text[4..text.size - 1].split(' ').list().sum(part => part.to_int() else panic("a number"))
}

test "on the canvas, each strip of an open net is as light or as dark as its tilt makes it" {
  set_time_limit(120s)
  (tab, scene) = open_net()
  samples = samples_of(scene)
  expect samples[0].shown_brightness(tab) < flat_brightness - 60
  expect samples[samples.size - 1].shown_brightness(tab) > flat_brightness + 120

  // Evenly lit facets are filled one way, and those that curve another.
  even = samples.filter(it => it.shading.slope.length() < 0.004)
  curved = samples.filter(it => (it.tone - it.shading.tone).abs() > 0.06)
  expect even.size >= 20 and curved.size >= 20
  for sample in spread(samples, 30) + spread(even, 20) + spread(curved, 20) {
    // A pixel is half a millimeter wide, and the tone changes a little across it.
    expect (sample.shown_brightness(tab) - sample.wanted_brightness()).abs() <= 15
  }
}

test "the window shows between the strips and around the fish, darkened by just their shadow" {
  set_time_limit(120s)
  (tab, scene) = open_net()
  var gaps = List<(Vec2<F64>, Int)>()
  for pixel in 0..shadow.side * shadow.side {
    grid = vec2(F64(pixel % shadow.side), F64(pixel / shadow.side))
    place = (grid - F64(shadow.side - 1) / 2.0) * shadow.pixel_mm
    if place.x.abs() > 120.0 or place.y.abs() > 100.0 { continue }
    if not scene.facets.any(facet => comes_near(facet, place)) {
      gaps.push((place, Int(scene.shadow[pixel * 4 + 3])))
    }
  }

  between_strips = gaps.filter(((place, _)) => place.x.abs() < 70.0 and place.y.abs() < 25.0)
  shaded = gaps.filter(((_, darkness)) => darkness > 30)
  expect between_strips.size >= 20 and shaded.size >= 20
  for (place, darkness) in spread(gaps, 20) + spread(between_strips, 20) + spread(shaded, 20) {
    expect (wide(tab).color_at(place.x, place.y).a - darkness).abs() <= 6
  }
}
