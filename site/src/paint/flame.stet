// Paints flames.
import browser
import ../rules/steel { doses, segment_count }
import ./color
import ./layout { Row }

// A teardrop that stands on the point (x, y), with its tip blown sideways by `lean`.
fn tongue(pen: CanvasRenderingContext2D, x: F64, y: F64, width: F64, height: F64, lean: F64) {
  pen.begin_path()
  pen.move_to(x, y)
  pen.bezier_curve_to(x - width, y, x - width * 0.5, y - height * 0.6, x + lean, y - height)
  pen.bezier_curve_to(x + width * 0.5, y - height * 0.6, x + width, y, x, y)
  pen.fill()
}

// Puts a small flame under the bar for each dose that the typed letters would give.
pub fn paint_doses(pen: CanvasRenderingContext2D, bar_row: Row, aim: Str) {
  size = min(bar_row.cell_width() * 0.8, 17.0)
  pen.fill_style = color.ember.css()
  for place in 0..segment_count {
    for dose in 1..=doses(aim, place) {
      y = bar_row.bottom() + 3.0 + F64(dose) * (size + 2.0)
      tongue(pen, bar_row.x(F64(place)), y, size * 0.6, size, 1.0)
    }
  }
}
