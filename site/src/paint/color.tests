// The page tests read pixels back through `of`, so they'd pass even if its colors were mixed up.
test "each temper is painted in the color that it's named for" {
  // CSS calls these silver, khaki, sienna, purple, royalblue and dimgray.
  named = [
    rgb(192, 192, 192), rgb(240, 230, 140), rgb(160, 82, 45), rgb(128, 0, 128), rgb(65, 105, 225),
    rgb(105, 105, 105),
  ]
  for shade in Temper.all {
    paint = of(shade)
    nearest = named.min_by(
      other => (other.red - paint.red).abs()
        + (other.green - paint.green).abs()
        + (other.blue - paint.blue).abs()
    )
    expect nearest == named[Int(shade)]
  }
}
