// Paints the heat gauge. It has a column for each letter, and a window to land that column in.
import browser
import ../rules/steel { Bar, Segment, Stretch }
import ../rules/temper { Temper }
import ./brush
import ./color
import ./layout { Row }

// The heat at the top of the gauge. A hotter column stops there.
const full_scale = 130

fn height_of(row: Row, heat: Int) -> F64 {
  row.bottom() - row.height * F64(min(heat, full_scale)) / F64(full_scale)
}

// The box between two heats over one letter, which takes `share` of the letter's width.
fn span(row: Row, place: Int, low: Int, high: Int, share: F64) -> Row {
  (top, width) = (height_of(row, high), row.cell_width() * share)
  Row { left: row.x(F64(place)) - width / 2.0, top, width, height: height_of(row, low) - top }
}

fn ends_at(shade: Temper) -> Int { Temper.all.get(Int(shade) + 1)?.starts_at else full_scale }

// A faint stripe for each color, across the heats that give it.
pub fn paint_scale(pen: CanvasRenderingContext2D, row: Row) {
  for shade in Temper.all {
    (top, bottom) = (height_of(row, ends_at(shade)), height_of(row, shade.starts_at))
    pen.fill_style = color.of(shade).css(opacity: if shade == :bare { 0.03 } else { 0.09 })
    pen.fill_rect(row.left, top, row.width, bottom - top)
    pen.fill_style = color.of(shade).css(opacity: 0.3)
    pen.fill_rect(row.left, bottom.round(), row.width, 1)
    brush.margin_label(pen, shade.name, row, (top + bottom) / 2.0)
  }
}

// A window fades once its letter needs no more heat, so the bright ones are the work that's left.
pub fn paint_windows(pen: CanvasRenderingContext2D, row: Row, bar: Bar, sample: Bar) {
  for place, wanted in sample.pattern() {
    if wanted == :bare { continue }
    pen.global_alpha = if Int(bar.temper(place)) < Int(wanted) { 1.0 } else { 0.25 }
    pen.fill_style = color.of(wanted).css(opacity: 0.8)
    brush.fill_box(pen, span(row, place, wanted.starts_at, ends_at(wanted), 0.88), 3.0)
    pen.stroke_style = color.chalk.css(opacity: 0.6)
    pen.line_width = 1
    pen.stroke()
  }

  pen.global_alpha = 1
}

// Each column is the heat that a segment has now, under a chalk line at the most that it's had.
// Heat that's about to be wiped is only a ghost.
pub fn paint_columns(
  pen: CanvasRenderingContext2D,
  row: Row,
  segments: [Segment],
  wiped: Stretch?,
) {
  fire = pen.create_linear_gradient(0, row.bottom(), 0, row.top)
  fire.add_color_stop(0, "#a85a14")
  fire.add_color_stop(0.3, "#f2a53c")
  fire.add_color_stop(1, "#fff0b8")
  for place, segment in segments {
    if segment.peak == 0 { continue }
    pen.fill_style = fire
    if wiped?.has(place) == true { pen.fill_style = color.water.css(opacity: 0.3) }
    brush.fill_box(pen, span(row, place, 0, segment.heat, 0.42), 1.0)
    pen.fill_style = color.chalk.css(opacity: 0.55)
    brush.fill_box(pen, Row { ..span(row, place, 0, segment.peak, 0.62), height: 1.5 }, 1.0)
  }
}

// Shows how high the typed letters would lift each column, in red where that would spoil a letter.
pub fn paint_forecast(pen: CanvasRenderingContext2D, row: Row, bar: Bar, sample: Bar, aim: Str) {
  for place, segment in bar.heated(aim).segments {
    heat_now = bar.segments[place].heat
    if segment.heat == heat_now { continue }
    is_too_hot = segment.heat >= ends_at(sample.temper(place))
    pen.fill_style = (if is_too_hot { color.alarm } else { color.chalk }).css()
    brush.fill_box(pen, span(row, place, heat_now, segment.heat, 0.42), 1.0)
    pen.stroke_style = color.soot.css(opacity: 0.7)
    pen.line_width = 1
    pen.stroke()
  }
}
