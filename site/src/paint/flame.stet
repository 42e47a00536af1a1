// Paints the torch, and the small flames that show where it will be aimed.
import browser
import ../rules/steel { doses, segment_count }
import ./brush
import ./color { mix }
import ./firing { Torch }
import ./layout { Row }

// A teardrop that stands on the point (x, y), with its tip blown sideways by `lean`.
fn tongue(pen: CanvasRenderingContext2D, x: F64, y: F64, width: F64, height: F64, lean: F64) {
  pen.begin_path()
  pen.move_to(x, y)
  pen.bezier_curve_to(x - width, y, x - width * 0.5, y - height * 0.6, x + lean, y - height)
  pen.bezier_curve_to(x + width * 0.5, y - height * 0.6, x + width, y, x, y)
  pen.fill()
}

// Puts a small flame under the bar for each dose that the typed letters would give.
pub fn paint_doses(pen: CanvasRenderingContext2D, bar_row: Row, aim: Str) {
  size = min(bar_row.cell_width() * 0.8, 17.0)
  pen.fill_style = color.ember.css()
  for place in 0..segment_count {
    for dose in 1..=doses(aim, place) {
      y = bar_row.bottom() + 3.0 + F64(dose) * (size + 2.0)
      tongue(pen, bar_row.x(F64(place)), y, size * 0.6, size, 1.0)
    }
  }
}

// The torch slides along a rail at `floor`, and its flame reaches up to the bar.
pub fn paint_torch(pen: CanvasRenderingContext2D, bar_row: Row, floor: F64, torch: Torch) {
  (x, room) = (bar_row.x(torch.place), floor - bar_row.bottom())
  tip = floor - room * mix(0.28, 0.42, torch.lift)
  paint_nozzle(pen, x, tip, floor)

  pen.save()
  pen.global_composite_operation = :lighter
  brush.glow(
    pen,
    x,
    tip - room * 0.2,
    room * mix(0.6, 1.7, torch.flame),
    color.ember,
    mix(0.12, 0.4, torch.flame),
  )
  paint_fire(pen, x, tip, room * mix(0.2, 1.05, torch.flame), torch.seconds)
  paint_sparks(pen, x, bar_row.bottom(), torch)
  pen.restore()
}

fn paint_nozzle(pen: CanvasRenderingContext2D, x: F64, tip: F64, floor: F64) {
  brass = pen.create_linear_gradient(x - 12.0, 0, x + 12.0, 0)
  brass.add_color_stop(0, "#6b4a1c")
  brass.add_color_stop(0.4, "#efd088")
  brass.add_color_stop(1, "#573a14")
  pen.fill_style = brass
  brush.fill_box(pen, Row { left: x - 4.0, top: tip, width: 8.0, height: floor - tip }, 1.0)
  brush.fill_box(pen, Row { left: x - 7.0, top: tip, width: 14.0, height: 10.0 }, 2.0)
  brush.fill_box(pen, Row { left: x - 16.0, top: floor - 14.0, width: 32.0, height: 12.0 }, 4.0)
}

fn paint_fire(pen: CanvasRenderingContext2D, x: F64, tip: F64, height: F64, seconds: F64) {
  for layer, tint in ["#d8480c99", "#e0902099", "#3060e0cc", "#80b0ffcc"] {
    size = height * (1.0 - 0.22 * F64(layer))
    flicker = (seconds * 55.0 + F64(layer) * 2.0).sin()
    pen.fill_style = tint
    tongue(pen, x, tip, 4.0 + size * 0.22, size * (1.0 + 0.05 * flicker), size * 0.06 * flicker)
  }
}

// Sparks fan out from where the flame meets the bar, and fall.
fn paint_sparks(pen: CanvasRenderingContext2D, x: F64, y: F64, torch: Torch) {
  pen.line_width = 1.5
  for spark in 0..28 {
    flights = torch.seconds * 3.0 + brush.scatter(spark)
    age = flights - flights.floor()
    (reach, drop) = (220.0 * (brush.scatter(spark + 50) - 0.5), 90.0 * brush.scatter(spark + 99))
    pen.stroke_style = "rgb(255 190 90 / {(1.0 - age) * torch.flame})"
    brush.line(pen, [age, age + 0.07].map(time => (x + reach * time, y + drop * time * time)))
  }
}
