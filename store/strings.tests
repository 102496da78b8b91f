test "a string keeps its number until its last use ends" {
  var strings = Strings.new()
  zoom = strings.acquire("zoom")
  expect strings.acquire("zoom") == zoom and strings.acquire("") != zoom
  strings.release(zoom)
  expect strings.find("zoom") == zoom and strings.text(zoom) == "zoom"
  strings.release(zoom)
  expect strings.find("zoom") is none and strings.count() == 1
}

test "a steady turnover of strings needs no more room" {
  var strings = Strings.new()
  for n in 0..100 { strings.release(strings.acquire("photo {n}")) }
  expect strings.texts.size == 1
}
