// The colors that the canvas is painted in.
import ../rules/temper { Temper }

pub data Color { red: F64, green: F64, blue: F64 }

fn rgb(red: F64, green: F64, blue: F64) -> Color { Color { red, green, blue } }

pub const chalk = rgb(240, 232, 218)
pub const soot = rgb(22, 18, 16)
pub const ember = rgb(255, 138, 48)
pub const verdigris = rgb(120, 190, 150)
pub const water = rgb(143, 211, 232)
pub const alarm = rgb(255, 84, 72)

pub table of(shade: Temper) -> Color {
  :bare   => rgb(196, 202, 208)
  :straw  => rgb(232, 200, 108)
  :bronze => rgb(186, 108, 44)
  :purple => rgb(134, 54, 146)
  :blue   => rgb(40, 92, 204)
  :gray   => rgb(84, 98, 100)
}

// A color on the way through the tempers, where 1.5 is halfway from straw to bronze.
pub fn at_depth(depth: F64) -> Color {
  lower = depth.floor().to_int_clamped(0, Temper.all.size - 2)
  (from, to, share) = (of(Temper.all[lower]), of(Temper.all[lower + 1]), depth - F64(lower))
  rgb(
    mix(from.red, to.red, share),
    mix(from.green, to.green, share),
    mix(from.blue, to.blue, share),
  )
}

pub fn mix(from: F64, to: F64, share: F64) -> F64 { from + (to - from) * share }

pub fn Color.css(self, opacity: F64 = 1.0) -> Text { "rgb({@red} {@green} {@blue} / {opacity})" }

// A color for marks that can be read on this one.
pub fn Color.ink(self) -> Color {
  if @green > 130.0 { soot } else { chalk }
}

expect Temper.all.all(shade => at_depth(F64(Int(shade))) == of(shade))
