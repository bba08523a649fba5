import ./helpers { key_with, shapes_of, span_of }

// Every way to choose one of these for each of the parts.
fn choices(options: [Str], size: Int) -> List<Text> {
  if size == 0 { return [""] }
  choices(options, size - 1).flat_map(start => options.map(option => "{start} {option}"))
}

test "a touch is found by just the keys that fit it, and the spans that share one" {
  all = (choices(["0", "1", "*"], 3) + choices(["0", "*"], 2)).map(parts => span_of(parts))
  keys = (choices(["0", "1", "2"], 3) + choices(["0", "1"], 2)).map(
    parts => key_with(parts.words().filter_map(word => word.to_int()))
  )

  touched = each(all)
  var touches = SpanTouches(shapes_of(all))
  touches.add(touched, 5)
  for key in keys {
    expect touches.has_key(key, 4) == touched.fits(key)
    expect not touches.has_key(key, 5)
  }

  for span in all {
    expect touches.overlaps(span, 4) == keys.any(key => touched.fits(key) and span.fits(key))
    expect not touches.overlaps(span, 5)
  }
}
