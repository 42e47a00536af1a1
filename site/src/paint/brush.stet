// Small shapes that several pictures use.
import browser
import math { tau }
import ./color { Color }
import ./layout { Row }

pub const serif = `"Iowan Old Style", "Palatino Linotype", Georgia, serif`

pub fn fill_box(pen: CanvasRenderingContext2D, box: Row, radius: F64) {
  trace_box(pen, box, radius)
  pen.fill()
}

pub fn trace_box(pen: CanvasRenderingContext2D, box: Row, radius: F64) {
  pen.begin_path()
  pen.round_rect(box.left, box.top, box.width, box.height, radius)
}

pub fn line(pen: CanvasRenderingContext2D, points: [(F64, F64)]) {
  pen.begin_path()
  for (x, y) in points { pen.line_to(x, y) }
  pen.stroke()
}

// A soft round light.
pub fn glow(
  pen: CanvasRenderingContext2D,
  x: F64,
  y: F64,
  radius: F64,
  tint: Color,
  strength: F64,
) {
  light = pen.create_radial_gradient(x, y, 0, x, y, radius)
  light.add_color_stop(0, tint.css(opacity: strength))
  light.add_color_stop(0.5, tint.css(opacity: strength * 0.3))
  light.add_color_stop(1, tint.css(opacity: 0.0))
  pen.fill_style = light
  pen.begin_path()
  pen.arc(x, y, radius, 0, tau)
  pen.fill()
}

// A label in the margin to the left of a row. A narrow canvas has no margin, so there it falls
// outside the picture.
pub fn margin_label(pen: CanvasRenderingContext2D, text: Str, row: Row, y: F64) {
  pen.font = "italic 15px {serif}"
  pen.text_align = :right
  pen.fill_style = color.chalk.css(opacity: 0.7)
  pen.fill_text(text, row.left - 12.0, y)
}

// A number from 0 to 1 that looks random, but is the same in every frame.
pub fn scatter(seed: Int) -> F64 {
  wave = F64(seed * 127 + 31).sin() * 43758.5453
  wave - wave.floor()
}
