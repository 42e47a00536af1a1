// Paints the stretch that's marked for the rag, and the steam that a wipe raises.
import browser
import math { pi }
import ../rules/steel { Stretch }
import ./brush
import ./color { Color }
import ./layout { Area, Row }

// A frame round the stretch, from the top of the gauge to the foot of the bar. It's named at the
// top, where a finger on the bar won't hide it.
pub fn paint_mark(pen: CanvasRenderingContext2D, area: Area, stretch: Stretch, tint: Color) {
  column = area.gauge_row().over(stretch)
  brush.trace_box(pen, Row { ..column, height: area.bar_row().bottom() + 2.0 - column.top }, 4.0)
  pen.stroke_style = tint.css()
  pen.line_width = 2
  pen.stroke()

  middle = (column.left + column.width / 2.0).clamp(26.0, area.width - 26.0)
  tag = Row { left: middle - 24.0, top: column.top - 5.0, width: 48.0, height: 19.0 }
  pen.fill_style = tint.css()
  brush.fill_box(pen, tag, 4.0)
  pen.font = "bold 15px {brush.serif}"
  pen.text_align = :center
  pen.fill_style = color.soot.css()
  pen.fill_text(stretch.letters(), middle, tag.middle() + 1.0)
}

pub const seconds_of_steam = 1.2
const puffs_per_letter = 6

// `age` goes from 0 as the rag touches the bar to 1 as the last puff fades.
pub data Steam { stretch: Stretch, age: F64 }

pub fn paint_steam(pen: CanvasRenderingContext2D, bar_row: Row, steam: Steam) {
  source = bar_row.over(steam.stretch)
  thickness = 0.45 * (steam.age.sqrt() * pi).sin()
  for puff in 0..puffs_per_letter * steam.stretch.length() {
    rise = steam.age * source.height * (0.6 + 2.4 * brush.scatter(puff + 40))
    drift = rise * 0.5 * (brush.scatter(puff + 80) - 0.5)
    x = source.left + source.width * brush.scatter(puff) + drift
    radius = bar_row.cell_width() * 0.7 + rise * 0.3
    brush.glow(pen, x, source.middle() - rise, radius, color.chalk, thickness)
  }
}
