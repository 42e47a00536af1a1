// Paints a bar of polished steel, with its temper colors and its stamped letters.
import browser
import ../rules/steel { Bar, letter_at, segment_count }
import ./brush
import ./color
import ./layout { Row }

const corner_radius = 5.0

// How far through the tempers each segment is, as `color.at_depth` counts.
pub fn depths(bar: Bar) -> List<F64> { bar.pattern().map(shade => F64(Int(shade))) }

pub fn paint(pen: CanvasRenderingContext2D, row: Row, depths: [F64]) {
  pen.save()
  pen.shadow_color = "rgb(0 0 0 / 0.6)"
  pen.shadow_blur = 18
  pen.shadow_offset_y = 8
  pen.fill_style = "black"
  brush.fill_box(pen, row, corner_radius)
  pen.shadow_color = "transparent"
  pen.clip()
  paint_oxide(pen, row, depths)
  paint_grain(pen, row)
  paint_shine(pen, row)
  pen.restore()
}

// The color is laid in thin strips that are shifted a little, so that the bands have wavy edges.
fn paint_oxide(pen: CanvasRenderingContext2D, row: Row, depths: [F64]) {
  pen.fill_style = oxide(pen, row, depths)
  for strip in 0..row.height.to_int_clamped(0, 1000) {
    y = F64(strip)
    shift = row.cell_width() * (0.07 * (y / 11.0).sin() + 0.05 * (brush.scatter(strip) - 0.5))
    pen.translate(shift, 0)
    pen.fill_rect(row.left - 10.0, row.top + y, row.width + 20.0, 2)
    pen.translate(-shift, 0)
  }
}

// The middle of a segment has exactly its own color. Between two segments, real steel shows every
// color in between, and so does this.
fn oxide(pen: CanvasRenderingContext2D, row: Row, depths: [F64]) -> CanvasGradient {
  gradient = pen.create_linear_gradient(row.left, 0, row.left + row.width, 0)
  for edge in 1..segment_count {
    for step in 0..=12 {
      share = F64(step) / 12.0
      depth = color.mix(depths[edge - 1], depths[edge], share)
      offset = (F64(edge) + (share - 0.5) * 0.5) / F64(segment_count)
      gradient.add_color_stop(offset, color.at_depth(depth).css())
    }
  }

  gradient
}

// The fine scratches that polishing leaves.
fn paint_grain(pen: CanvasRenderingContext2D, row: Row) {
  for scratch in 0..(row.height * 3.0).to_int_clamped(0, 1000) {
    pen.fill_style = if scratch % 2 == 0 { "rgb(255 255 255 / 0.06)" } else { "rgb(0 0 0 / 0.04)" }
    left = row.left + (brush.scatter(scratch) * 1.2 - 0.2) * row.width
    top = row.top + brush.scatter(scratch + 1000) * row.height
    pen.fill_rect(left, top, brush.scatter(scratch + 2000) * row.width * 0.4, 0.7)
  }
}

fn paint_shine(pen: CanvasRenderingContext2D, row: Row) {
  shine = pen.create_linear_gradient(0, row.top, 0, row.bottom())
  shine.add_color_stop(0, "rgb(255 255 255 / 0.7)")
  shine.add_color_stop(0.06, "rgb(255 255 255 / 0.08)")
  shine.add_color_stop(0.24, "rgb(255 255 255 / 0.3)")
  shine.add_color_stop(0.5, "rgb(255 255 255 / 0)")
  shine.add_color_stop(0.6, "rgb(0 0 0 / 0)")
  shine.add_color_stop(0.92, "rgb(0 0 0 / 0.2)")
  shine.add_color_stop(1, "rgb(0 0 0 / 0.6)")
  pen.fill_style = shine
  pen.fill_rect(row.left, row.top, row.width, row.height)
}

pub fn stamp_letters(pen: CanvasRenderingContext2D, row: Row, depths: [F64]) {
  pen.font = "bold {min(row.cell_width() * 0.85, 22.0)}px {brush.serif}"
  pen.text_align = :center
  for place, depth in depths {
    pen.fill_style = color.at_depth(depth).ink().css(opacity: 0.9)
    pen.fill_text("{letter_at(place)}", row.x(F64(place)), row.middle())
    if place == 0 { continue }
    pen.fill_style = "rgb(0 0 0 / 0.35)"
    pen.fill_rect(row.x(F64(place) - 0.5) - 0.5, row.top, 1, row.height * 0.14)
  }
}
