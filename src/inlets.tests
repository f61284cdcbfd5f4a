test "1 to 12 rising heights can be listed" {
  expect Inlets.read("40.5")?.heights == [40.5]
  expect Inlets.read("0.01,2,2.01,400")?.heights == [0.01, 2, 2.01, 400]
  expect Inlets.read("1,2,3,4,5,6,7,8,9,10,11,12")?.heights.size == 12
}

test "any other list is refused" {
  expect Inlets.read(each("", ",", "2,", ",2", "2,,3", "2, 3", "tall", "NaN")) is none
}

test "so are too many heights, and one that's out of order or out of range" {
  text = each("1,2,3,4,5,6,7,8,9,10,11,12,13", "2,2.00", "1,3,2", "-2", "0.001", "400.01")
  expect Inlets.read(text) is none
}
