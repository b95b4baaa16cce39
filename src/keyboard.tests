test "a key stays down until both sources let go, in either order" {
  (first, second) = each((1, 2), (2, 1))
  var keyboard = Keyboard {}
  expect keyboard.apply(1, :down, "shift") == :sent
  expect keyboard.apply(2, :down, "shift") == :absorbed(1)
  expect keyboard.apply(first, :up, "shift") == :absorbed(second)
  expect keyboard.keys_down() == ["shift"]
  expect keyboard.apply(second, :up, "shift") == :sent
  expect keyboard.keys_down().is_empty()
}

test "keys don't affect each other, and can be pressed again" {
  var keyboard = Keyboard {}
  expect keyboard.apply(1, :down, "ctrl") == :sent
  expect keyboard.apply(1, :down, "c") == :sent
  expect keyboard.apply(1, :up, "c") == :sent
  expect keyboard.keys_down() == ["ctrl"]
  expect keyboard.apply(2, :down, "c") == :sent
}
