test "each chosen byte is spoiled once, and the first that's past the end is named" {
  var spoiler = Spoiler.of([9, 2, 1, 4, 2]), first: List<u8> = [1, 2], second: List<u8> = [3, 4]
  spoiler.spoil(edit first)
  spoiler.spoil(edit second)
  expect first + second == [1, 253, 252, 4]
  expect spoiler.size == 4 and spoiler.first_unreached() == 4
}
