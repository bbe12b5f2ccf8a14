// Paints what lies over the paper.
import browser
import math { tau }
import vectors { Vec2 }
import ../paper/bridges { Bank, Bridge }
import ../paper/pattern { Cut }
import ../paper/pieces { Piece }
import ../paper/tape
import ../toy { Clip }
import ./camera { Camera }
import ./paint { Brush }

const thread_color = "#7b5a36"
const brass = "#f6c453"

pub fn paint_clips(brush: Brush, clips: [Clip]) {
  pen = brush.pen
  for clip in clips {
    end = if clip.away is some(away) { clip.toward + away * 1500.0 } else { clip.toward }
    pen.begin_path()
    brush.trace([clip.on_paper, end])
    pen.stroke_style = thread_color
    pen.line_width = 0.55
    pen.stroke()

    disc(pen, clip.on_paper, if clip.away is none { 3.4 } else { 2.4 }, brass)
    pen.stroke()
  }
}

fn disc(pen: CanvasRenderingContext2D, center: Vec2<F64>, radius: F64, color: Str) {
  pen.begin_path()
  pen.arc(center.x, center.y, radius, 0, tau)
  pen.fill_style = color
  pen.fill()
}

pub fn paint_draft(brush: Brush, draft: [Cut]) {
  pen = brush.pen
  pen.begin_path()
  for cut in draft { brush.trace(cut.points.map(point => point.mm())) }
  pen.stroke_style = "rgb(77 4 12 / 0.45)"
  pen.line_width = 1.3
  pen.stroke()
  pen.stroke_style = "white"
  pen.line_width = 0.6
  pen.stroke()
}

// Tape is as wide as what it closes, and the cuts show through it.
pub fn paint_tape(brush: Brush, path: [Vec2<F64>]) {
  start = path.first() else return
  (pen, color) = (brush.pen, "rgb(255 240 170 / 0.7)")
  if path.all(place => place == start) {
    disc(pen, start, tape.half_width, color)
    return
  }

  pen.begin_path()
  brush.trace(path)
  pen.stroke_style = color
  pen.line_width = 2.0 * tape.half_width
  pen.stroke()
}

// A ring is at least this many millimeters, and this many pixels, from the middle of its bridge.
const ring_mm = 3.0
const ring_pixels = 7.0

// Bridges whose middles start and end in the same squares of this size share a ring.
const crowd_mm = 1.5

// Draws a ring around each thin bridge, or along it if it's a strip. Nothing else here is blue.
pub fn paint_bridges(brush: Brush, thin: [Bridge], camera: Camera) {
  (pen, radius) = (brush.pen, max(ring_mm, ring_pixels / camera.scale()))
  pen.begin_path()
  for Bank { from, to } in ring_middles(thin) {
    turn = (to.y - from.y).atan2(to.x - from.x) + tau / 4.0
    pen.move_to(from.x + radius * turn.cos(), from.y + radius * turn.sin())
    pen.arc(from.x, from.y, radius, turn, turn + tau / 2.0)
    pen.arc(to.x, to.y, radius, turn + tau / 2.0, turn + tau)
    pen.close_path()
  }

  pen.fill_style = "rgb(60 190 255 / 0.4)"
  pen.fill()
  for (color, pixels) in [("white", 4.0), ("#0a62e0", 2.0)] {
    pen.stroke_style = color
    pen.line_width = pixels / camera.scale()
    pen.stroke()
  }
}

// Strips go first, since a strip's ring does for the bridges at its ends too.
fn ring_middles(thin: [Bridge]) -> List<Bank> {
  var ringed = Set<((Int, Int), (Int, Int))>(), middles = List<Bank>()
  for middle in thin.map(it => it.middle()).sorted_by(it => it.from == it.to) {
    (start, end) = (square_at(middle.from), square_at(middle.to))
    if ringed.add((start, end)) { middles.push(middle) }
    ringed.extend([(start, start), (end, end)])
  }

  middles
}

fn square_at(place: Vec2<F64>) -> (Int, Int) {
  ((place.x / crowd_mm).floor().to_int_clamped(), (place.y / crowd_mm).floor().to_int_clamped())
}

// Numbers the loose pieces, so that even a speck can be found.
pub fn paint_numbers(brush: Brush, loose: [Piece], camera: Camera) {
  pen = brush.pen
  pen.font = "600 11px system-ui, sans-serif"
  pen.text_align = :center
  pen.text_baseline = :middle
  for i, piece in loose {
    // The label is measured in pixels, and stays upright when the fish doesn't.
    down = camera.down() / camera.scale()
    pen.save()
    pen.transform(down.y, -down.x, down.x, down.y, piece.spot.x, piece.spot.y)
    disc(pen, Vec2<F64>.zero(), 9.0, "rgb(46 16 12 / 0.85)")
    pen.fill_style = "white"
    pen.fill_text("{i + 1}", 0, 0.5)
    pen.restore()
  }
}
