// The colors that polished steel passes through as it gets hotter.

// Each color appears once the steel has reached the heat that it starts at. Gray steel is overdone,
// and nobody orders it.
pub table Temper | starts_at: Int {
  bare           | 0
  straw          | 25
  bronze         | 45
  purple         | 65
  blue           | 85
  gray           | 115
}

// Steel goes from straw through purple to blue, and each color takes more heat than the last.
claim Int(Temper.straw) < Int(Temper.purple) < Int(Temper.blue)
claim every i in 1..Temper.all.size { Temper.all[i - 1].starts_at < Temper.all[i].starts_at }

// The color of steel whose highest heat so far is `peak`.
pub fn at_peak(peak: Int) -> Temper {
  claim result == :bare or result.starts_at <= peak
  claim every later: Temper { Int(later) <= Int(result) or peak < later.starts_at }

  if peak >= Temper.gray.starts_at { return :gray }
  if peak >= Temper.blue.starts_at { return :blue }
  if peak >= Temper.purple.starts_at { return :purple }
  if peak >= Temper.bronze.starts_at { return :bronze }
  if peak >= Temper.straw.starts_at { return :straw }
  :bare
}

expect [0, 24, 25, 44, 45, 64].map(at_peak) == [:bare, :bare, :straw, :straw, :bronze, :bronze]
expect [65, 84, 85, 114, 115, 999].map(at_peak) == [:purple, :purple, :blue, :blue, :gray, :gray]
