import ./xterm

fn red_over_blue(color: Color) -> Int {
  [red, _, blue] = xterm.channels(color)
  red - blue
}

test "Amber's colors are warm, Teal's are cool, and a tie's are gray" {
  (party, sign): (Party?, Int) = each((:amber, 1), (:teal, -1), (none, 0))
  expect red_over_blue(bright(party)).sign() == sign
  expect red_over_blue(each(Palette.all).fill(party)).sign() == sign
}

test "with 16 colors, each kind of district has its own background, among the first eight" {
  sixteen = Palette.sixteen
  fills = [sixteen.fill(:amber), sixteen.fill(:teal), sixteen.fill(none), sixteen.merged]
  numbers = fills.map(fill => xterm.number_of(fill))
  expect Set.of(numbers).size == 4 and numbers.all(number => number < 8)
}
