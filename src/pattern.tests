test "a match wears the goalmouth most, then the centre circle, the spine and the wings" {
  squares = [(0, 32), (8, 32), (50, 32), (25, 32), (0, 0)]
  expect squares.map(((along, across)) => Pattern.matches.intensity(100, 64, along, across))
    == [99, 71, 54, 29, 10]
}

test "training wears a pitch evenly, and shooting wears one goalmouth" {
  squares = [(0, 32), (99, 32), (50, 32), (25, 32), (0, 0)]
  (pattern, expected) =
    each((Pattern.training, [49, 49, 39, 34, 30]), (Pattern.shooting_first, [99, 9, 9, 9, 5]))
  expect squares.map(((along, across)) => Int(pattern.intensity(100, 64, along, across)))
    == expected
}

test "turning a pitch round swaps the goal that's shot at, and changes nothing else" (
  length: Side,
  width: Side,
  a: u16,
  b: u16,
) {
  (along, across) = (Int(a) % length, Int(b) % width)
  (pattern, turned) = each(
    (Pattern.matches, Pattern.matches),
    (Pattern.training, Pattern.training),
    (Pattern.shooting_first, Pattern.shooting_second),
  )
  expect pattern.intensity(length, width, along, across)
    == turned.intensity(length, width, length - 1 - along, width - 1 - across)
}
