import ../testing/reading { numbers }

type Line = List<(u8, u8)> where it.size >= 1

// SVG paints only the strokes between one point and the next.
test "each point of a line is at an end of one of its strokes" (corners: Line) {
  points = corners.map(((x, y)) => Vector(F64(x), F64(y)))
  found = numbers(line(points))
  written = List.filled_by(found.size / 2, index => Vector(found[2 * index], found[2 * index + 1]))
  strokes = List.filled_by(written.size - 1, index => [written[index], written[index + 1]])
  for point in points { expect strokes.any(ends => ends.has(point)) }
}
