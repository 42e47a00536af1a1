// Where things go on a canvas, in CSS pixels.
import ../rules/steel { Place, Stretch, segment_count }

pub data Area { width: F64, height: F64 }

pub fn Area.is_narrow(self) -> Bool { @width < 640.0 }

// A box that's divided into a cell for each letter.
pub data Row { left: F64, top: F64, width: F64, height: F64 }

// A row across the area, between two fractions of its height. A wide area keeps margins for labels.
fn Area.row(self, from: F64, to: F64) -> Row {
  (left, right) = if @is_narrow() { (6.0, 6.0) } else { (72.0, 24.0) }
  Row {
    left,
    top: (from * @height).round(),
    width: @width - left - right,
    height: ((to - from) * @height).round(),
  }
}

pub fn Row.cell_width(self) -> F64 { @width / F64(segment_count) }
pub fn Row.bottom(self) -> F64 { @top + @height }
pub fn Row.middle(self) -> F64 { @top + @height / 2.0 }

// The middle of a letter's cell. A place such as 0.5 is between two letters.
pub fn Row.x(self, place: F64) -> F64 { @left + (place + 0.5) * @cell_width() }

// The letter whose cell is nearest to `x`.
pub fn Row.place_at(self, x: F64) -> Place {
  ((x - @left) / @cell_width()).floor().to_int_clamped(0, segment_count - 1)
}

// The box round a stretch's cells.
pub fn Row.over(self, stretch: Stretch) -> Row {
  Row { ..self, left: @x(F64(stretch.first) - 0.5), width: F64(stretch.length()) * @cell_width() }
}

// The rows of the forge.
pub fn Area.gauge_row(self) -> Row { @row(0.03, 0.455) }
pub fn Area.order_row(self) -> Row { @row(0.47, 0.535) }
pub fn Area.bar_row(self) -> Row { @row(0.56, 0.75) }

// The rows of the counter, which have no labels and so are centered.
pub fn Area.sample_row(self) -> Row { @centered_row(0.08, 0.42) }
pub fn Area.marks_row(self) -> Row { @centered_row(0.42, 0.56) }
pub fn Area.made_row(self) -> Row { @centered_row(0.56, 0.9) }

fn Area.centered_row(self, from: F64, to: F64) -> Row {
  row = @row(from, to)
  Row { ..row, left: (@width - row.width) / 2.0 }
}

pub fn Area.whole_row(self) -> Row { Row { left: 0.0, top: 0.0, width: @width, height: @height } }
