// The marks that say how a segment stands to its order.
import browser
import math { tau }
import ../rules/steel { letter_at }
import ./brush
import ./color { Color }
import ./layout { Row }

fn size(row: Row) -> F64 { min(row.cell_width() * 0.23, 4.5) }

pub fn letter(pen: CanvasRenderingContext2D, row: Row, place: Int, tint: Color) {
  pen.font = "bold {size(row) * 3.4}px {brush.serif}"
  pen.text_align = :center
  pen.fill_style = tint.css()
  pen.fill_text("{letter_at(place)}", row.x(F64(place)), row.middle() + 1.0)
}

pub fn check(pen: CanvasRenderingContext2D, row: Row, place: Int, tint: Color) {
  (x, y, arm) = (row.x(F64(place)), row.middle(), size(row))
  pen.stroke_style = tint.css()
  pen.line_width = arm / 2.0
  brush.line(pen, [(x - arm * 1.2, y), (x - arm * 0.3, y + arm), (x + arm * 1.3, y - arm)])
}

pub fn ring(pen: CanvasRenderingContext2D, row: Row, place: Int) {
  pen.stroke_style = color.chalk.css()
  pen.line_width = size(row) / 2.0
  pen.begin_path()
  pen.arc(row.x(F64(place)), row.middle(), size(row) * 1.6, 0, tau)
  pen.stroke()
}

pub fn cross(pen: CanvasRenderingContext2D, row: Row, place: Int) {
  (x, y, arm) = (row.x(F64(place)), row.middle(), size(row) * 0.8)
  pen.fill_style = color.alarm.css()
  pen.begin_path()
  pen.arc(x, y, arm * 2.6, 0, tau)
  pen.fill()
  pen.stroke_style = color.soot.css()
  pen.line_width = arm * 0.6
  brush.line(pen, [(x - arm, y - arm), (x + arm, y + arm)])
  brush.line(pen, [(x - arm, y + arm), (x + arm, y - arm)])
}
