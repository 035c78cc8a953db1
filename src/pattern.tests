test "a match wears the goalmouth most, then the centre circle, the spine and the wings" {
  squares = [(0, 32), (8, 32), (50, 32), (25, 32), (0, 0)]
  expect squares.map(((along, across)) => Pattern.matches.intensity(100, 64, along, across))
    == [99, 71, 54, 29, 10]
}

test "turning a pitch round swaps the goal that's shot at, and changes nothing else" (
  length: Side,
  width: Side,
  a: u16,
  b: u16,
) {
  (along, across) = (Int(a) % length, Int(b) % width)
  (pattern, turned) = each(
    (Pattern.matches, Pattern.matches),
    (Pattern.training, Pattern.training),
    (Pattern.shooting_first, Pattern.shooting_second),
  )
  expect pattern.intensity(length, width, along, across)
    == turned.intensity(length, width, length - 1 - along, width - 1 - across)
}
