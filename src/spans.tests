import ./helpers { key_with, shapes_of, span_of }

test "a star stands for any one value, in a key of the same table and length" {
  span = span_of("1 *")
  expect "{span}" == "t[1, *]"
  expect span.fits(key_with([1, 1])) and span.fits(key_with([1, 7]))
  expect not span.fits(key_with(each([2, 1], [1], [1, 1, 1])))
  expect not span.fits(Key { ..key_with([1, 1]), table_name: "u" })
}

test "a key lies in one span of each shape that has its table and length" {
  shapes = shapes_of([span_of("1 *"), span_of("2 *"), span_of("* 1"), span_of("*")])
  expect shapes.around(key_with([5, 6])) == [span_of("5 *"), span_of("* 6")]
  expect shapes.around(key_with([5])) == [span_of("*")]
  expect shapes.around(key_with([5, 6, 7])) == []
  expect shapes.around(Key { ..key_with([5]), table_name: "u" }) == []
}
