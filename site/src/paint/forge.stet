// Paints the forge, where the player's bar lies under the pattern that was ordered.
import browser
import ../rules/job
import ../rules/steel { Bar }
import ./brush
import ./color
import ./flame
import ./gauge
import ./layout { Area, Row }
import ./marks
import ./metal

// `aim` has the letters that have been typed, but not yet fired.
pub data Scene { sample: Bar, bar: Bar, aim: Text }

pub fn paint(pen: CanvasRenderingContext2D, area: Area, scene: Scene) {
  paint_gauge(pen, area.gauge_row(), scene)
  paint_order(pen, area.order_row(), scene)
  paint_bar(pen, area.bar_row(), scene)
  flame.paint_doses(pen, area.bar_row(), scene.aim)
}

fn paint_gauge(pen: CanvasRenderingContext2D, row: Row, scene: Scene) {
  gauge.paint_scale(pen, row)
  gauge.paint_windows(pen, row, scene.bar, scene.sample)
  gauge.paint_columns(pen, row, scene.bar.segments)
  gauge.paint_forecast(pen, row, scene.bar, scene.sample, scene.aim)
}

// The order is a strip of paint chips, which are checked off as they're matched.
fn paint_order(pen: CanvasRenderingContext2D, row: Row, scene: Scene) {
  brush.margin_label(pen, "Order", row, row.middle())
  for place, fit in job.fits(scene.bar, scene.sample) {
    wanted = scene.sample.temper(place)
    chip = Row { ..row, left: row.x(F64(place) - 0.5) + 0.5, width: row.cell_width() - 1.0 }
    pen.fill_style = color.of(wanted).css()
    brush.fill_box(pen, chip, 2.0)
    if fit == :over { marks.cross(pen, row, place) }
    if fit == :matched and wanted != :bare { marks.check(pen, row, place, color.of(wanted).ink()) }
  }
}

fn paint_bar(pen: CanvasRenderingContext2D, row: Row, scene: Scene) {
  brush.margin_label(pen, "Yours", row, row.middle())
  depths = metal.depths(scene.bar)
  metal.paint(pen, row, depths)
  metal.stamp_letters(pen, row, depths)
}
