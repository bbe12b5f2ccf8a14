// Paints what lies over the paper.
import browser
import math { tau }
import vectors { Vec2 }
import ../toy { Clip }
import ./paint { Brush }

const thread_color = "#7b5a36"
const brass = "#f6c453"

pub fn paint_clips(brush: Brush, clips: [Clip]) {
  pen = brush.pen
  for clip in clips {
    end = if clip.away is some(away) { clip.toward + away * 1500.0 } else { clip.toward }
    pen.begin_path()
    brush.trace([clip.on_paper, end])
    pen.stroke_style = thread_color
    pen.line_width = 0.55
    pen.stroke()

    disc(pen, clip.on_paper, if clip.away is none { 3.4 } else { 2.4 }, brass)
    pen.stroke()
  }
}

fn disc(pen: CanvasRenderingContext2D, center: Vec2<F64>, radius: F64, color: Str) {
  pen.begin_path()
  pen.arc(center.x, center.y, radius, 0, tau)
  pen.fill_style = color
  pen.fill()
}
