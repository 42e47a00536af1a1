// Paints the stretch that's marked for the rag.
import browser
import ../rules/steel { Stretch }
import ./brush
import ./color { Color }
import ./layout { Area, Row }

// A frame round the stretch, from the top of the gauge to the foot of the bar. It's named at the
// top, where a finger on the bar won't hide it.
pub fn paint_mark(pen: CanvasRenderingContext2D, area: Area, stretch: Stretch, tint: Color) {
  column = area.gauge_row().over(stretch)
  brush.trace_box(pen, Row { ..column, height: area.bar_row().bottom() + 2.0 - column.top }, 4.0)
  pen.stroke_style = tint.css()
  pen.line_width = 2
  pen.stroke()

  middle = (column.left + column.width / 2.0).clamp(26.0, area.width - 26.0)
  tag = Row { left: middle - 24.0, top: column.top - 5.0, width: 48.0, height: 19.0 }
  pen.fill_style = tint.css()
  brush.fill_box(pen, tag, 4.0)
  pen.font = "bold 15px {brush.serif}"
  pen.text_align = :center
  pen.fill_style = color.soot.css()
  pen.fill_text(stretch.letters(), middle, tag.middle() + 1.0)
}
