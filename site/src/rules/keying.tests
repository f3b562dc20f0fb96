type Digit = Int where 0 <= it <= 9
type Milliseconds = Int where 0 <= it <= 3000

test "a scan after a pause is found whole, whatever came before" (
  before: List<(Digit, Milliseconds)>,
  first: Digit,
  rest: List<(Digit, Milliseconds)>,
) {
  var keying = Keying()
  for (digit, gap) in before { keying.add("{digit}", gap * 1ms) }
  keying.add("{first}", 1s)
  for (digit, gap) in rest { keying.add("{digit}", gap % 81 * 1ms) }
  expect keying.burst(80ms) == "{first}{rest.map(key => "{key.0}").join("")}"
}

test "typing by hand is kept whole, and no part of it is a burst" (
  keys: List<(Digit, Milliseconds)>,
) {
  var keying = Keying()
  for (digit, gap) in keys { keying.add("{digit}", 81ms + gap * 1ms) }
  expect keying.burst(81ms) is none and keying.text == keys.map(key => "{key.0}").join("")
}

test "a scan that stalls for less than a second isn't cut in two" {
  var keying = Keying()
  for (key, gap) in [("1", 5s), ("2", 999ms), ("0", 0s)] { keying.add(key, gap) }
  expect keying.burst(0s) is none and keying.text == "120"
}
