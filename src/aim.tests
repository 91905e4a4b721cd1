fn ending_after(adjustments: [Adjustment]) -> Zone? {
  var aim = Aim {}
  for adjustment in adjustments { aim.adjust(adjustment) }
  aim.ending()
}

test "the aim starts high in the middle, and stops at a post" {
  expect ending_after([]) == Zone { side: :middle, height: :high }
  expect ending_after([:shift(:left), :shift(:left)]) == Zone { side: :left, height: :high }
  expect ending_after([:shift(:right), :lower]) == Zone { side: :right, height: :low }
}

test "spin makes the ball bounce, and bends it by one side" {
  expect ending_after([:spin(:left)]) == Zone { side: :left, height: :low }
  expect ending_after([:shift(:left), :spin(:right)]) == Zone { side: :middle, height: :low }
}

test "spin toward the near post takes the ball wide" {
  direction = each(Direction.all)
  expect ending_after([:shift(direction), :spin(direction)]) is none
}

test "aiming up or down takes the spin off" {
  expect ending_after([:spin(:left), :raise]) == Zone { side: :middle, height: :high }
  expect ending_after([:spin(:left), :lower]) == Zone { side: :middle, height: :low }
}
