// Paints the forge, where the player's bar lies under the pattern that was ordered.
import browser
import ../rules/job
import ../rules/steel { Bar, Stretch }
import ./brush
import ./cloth { Steam }
import ./color
import ./firing { Frame }
import ./flame
import ./gauge
import ./layout { Area, Row }
import ./marks
import ./metal

// `aim` has the letters that have been typed, but not yet fired. They're forecast on `bar`, which
// is ahead of `frame` while a turn is being shown, and has had any wipe that's marked and allowed.
pub data Scene {
  sample: Bar,
  bar: Bar,
  frame: Frame,
  aim: Text,
  mark: Stretch?,
  can_wipe: Bool,
  steam: Steam?,
}

pub fn paint(pen: CanvasRenderingContext2D, area: Area, scene: Scene) {
  paint_gauge(pen, area.gauge_row(), scene)
  paint_order(pen, area.order_row(), scene)
  paint_hearth(pen, area.bar_row(), area.height)
  paint_bar(pen, area.bar_row(), scene.frame)
  if scene.mark is some(stretch) {
    cloth.paint_mark(pen, area, stretch, if scene.can_wipe { color.water } else { color.alarm })
  }

  flame.paint_torch(pen, area.bar_row(), area.height, scene.frame.torch)
  flame.paint_doses(pen, area.bar_row(), scene.aim)
  if scene.steam is some(steam) { cloth.paint_steam(pen, area.bar_row(), steam) }
}

fn paint_gauge(pen: CanvasRenderingContext2D, row: Row, scene: Scene) {
  gauge.paint_scale(pen, row)
  gauge.paint_windows(pen, row, scene.frame.bar, scene.sample)
  gauge.paint_columns(
    pen,
    row,
    scene.frame.segments,
    if scene.can_wipe { scene.mark } else { none },
  )
  gauge.paint_forecast(pen, row, scene.bar, scene.sample, scene.aim)
}

// The order is a strip of paint chips, which show their letters until they're checked off.
fn paint_order(pen: CanvasRenderingContext2D, row: Row, scene: Scene) {
  brush.margin_label(pen, "Order", row, row.middle())
  for place, fit in job.fits(scene.frame.bar, scene.sample) {
    wanted = scene.sample.temper(place)
    chip = Row { ..row, left: row.x(F64(place) - 0.5) + 0.5, width: row.cell_width() - 1.0 }
    pen.fill_style = color.of(wanted).css()
    brush.fill_box(pen, chip, 2.0)
    match fit {
      :under => marks.letter(pen, row, place, color.of(wanted).ink())
      :matched => if wanted != :bare { marks.check(pen, row, place, color.of(wanted).ink()) }
      :over => marks.cross(pen, row, place)
    }
  }
}

// The torch's rail, and a stack of firebricks under each end of the bar.
fn paint_hearth(pen: CanvasRenderingContext2D, bar_row: Row, floor: F64) {
  pen.fill_style = "#4a4038"
  pen.fill_rect(bar_row.left, floor - 10.0, bar_row.width, 4)
  (width, height) = (bar_row.cell_width() * 1.5, (floor - bar_row.bottom()) / 4.0)
  for left in [bar_row.left - 4.0, bar_row.left + bar_row.width - width + 4.0] {
    for course in 0..4 {
      top = bar_row.bottom() + F64(course) * height
      pen.fill_style = if course % 2 == 0 { "#3d261c" } else { "#331f18" }
      brush.fill_box(pen, Row { left, top, width, height: height - 2.0 }, 2.0)
    }
  }
}

fn paint_bar(pen: CanvasRenderingContext2D, row: Row, frame: Frame) {
  // Warm steel lights up the hearth below it.
  for place, segment in frame.segments {
    warmth = min(F64(segment.heat) / 90.0, 1.0)
    brush.glow(pen, row.x(F64(place)), row.bottom(), row.height, color.ember, warmth * 0.7)
  }

  brush.margin_label(pen, "Yours", row, row.middle())
  metal.paint(pen, row, frame.depths)
  metal.stamp_letters(pen, row, frame.depths)
}
