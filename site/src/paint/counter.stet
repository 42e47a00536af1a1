// Paints the shop's counter, where the customer's bar and the player's lie side by side.
import browser
import ../rules/job
import ../rules/steel { Bar }
import ./color
import ./layout { Area, Row }
import ./marks
import ./metal

pub fn paint(pen: CanvasRenderingContext2D, area: Area, sample: Bar, made: Bar) {
  paint_bar(pen, area.sample_row(), sample)
  paint_bar(pen, area.made_row(), made)
  gap = area.marks_row()
  for place, fit in job.fits(made, sample) {
    match fit {
      :under => marks.ring(pen, gap, place)
      :matched => marks.check(pen, gap, place, color.verdigris)
      :over => marks.cross(pen, gap, place)
    }
  }
}

fn paint_bar(pen: CanvasRenderingContext2D, row: Row, bar: Bar) {
  depths = metal.depths(bar)
  metal.paint(pen, row, depths)
  metal.stamp_letters(pen, row, depths)
}
