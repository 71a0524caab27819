// The borders of a grid. This isn't a .tests file, so that the scripts in test/ can use it too.

// Places are numbered row by row.
pub fn grid_borders(width: Int, height: Int) -> List<(Int, Int)> {
  var borders = List<(Int, Int)>()
  for place in 0..width * height {
    if place % width > 0 { borders.push((place - 1, place)) }
    if place >= width { borders.push((place - width, place)) }
  }

  borders
}
