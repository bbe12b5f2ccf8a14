// Paints what lies over the paper.
import browser
import math { tau }
import vectors { Vec2 }
import ../paper/pattern { Cut }
import ../paper/pieces { Piece }
import ../toy { Clip }
import ./camera { Camera }
import ./paint { Brush }

const thread_color = "#7b5a36"
const brass = "#f6c453"

pub fn paint_clips(brush: Brush, clips: [Clip]) {
  pen = brush.pen
  for clip in clips {
    end = if clip.away is some(away) { clip.toward + away * 1500.0 } else { clip.toward }
    pen.begin_path()
    brush.trace([clip.on_paper, end])
    pen.stroke_style = thread_color
    pen.line_width = 0.55
    pen.stroke()

    disc(pen, clip.on_paper, if clip.away is none { 3.4 } else { 2.4 }, brass)
    pen.stroke()
  }
}

fn disc(pen: CanvasRenderingContext2D, center: Vec2<F64>, radius: F64, color: Str) {
  pen.begin_path()
  pen.arc(center.x, center.y, radius, 0, tau)
  pen.fill_style = color
  pen.fill()
}

pub fn paint_draft(brush: Brush, draft: [Cut]) {
  pen = brush.pen
  pen.begin_path()
  for cut in draft { brush.trace(cut.points.map(point => point.mm())) }
  pen.stroke_style = "rgb(77 4 12 / 0.45)"
  pen.line_width = 1.3
  pen.stroke()
  pen.stroke_style = "white"
  pen.line_width = 0.6
  pen.stroke()
}

// Numbers the loose pieces, so that even a speck can be found.
pub fn paint_numbers(brush: Brush, loose: [Piece], camera: Camera) {
  pen = brush.pen
  pen.font = "600 11px system-ui, sans-serif"
  pen.text_align = :center
  pen.text_baseline = :middle
  for i, piece in loose {
    // The label is measured in pixels, and stays upright when the fish doesn't.
    down = camera.down() / camera.scale()
    pen.save()
    pen.transform(down.y, -down.x, down.x, down.y, piece.spot.x, piece.spot.y)
    disc(pen, Vec2<F64>.zero(), 9.0, "rgb(46 16 12 / 0.85)")
    pen.fill_style = "white"
    pen.fill_text("{i + 1}", 0, 0.5)
    pen.restore()
  }
}
