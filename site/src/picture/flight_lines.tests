// The longest straight piece in any line, in meters.
pub fn longest_piece(lines: FlightLines) -> F32 {
  var longest: F32 = 0
  for ring in lines.points.chunks(points_per_line) {
    for slot in lines.newest + 1..lines.newest + points_per_line {
      piece = ring[(slot + 1) % points_per_line].at - ring[slot % points_per_line].at
      longest = max(longest, piece.length())
    }
  }

  longest
}
