// The indexed colors from 16 to 231 are a cube, with six levels each of red, green and blue. Those
// above it are grays.
fn red_over_blue(color: Color) -> Int {
  :numbered(number) = color else panic("it isn't an indexed color")
  if number > 231 { 0 } else { (Int(number) - 16) / 36 - (Int(number) - 16) % 6 }
}

test "Amber's colors are warm, Teal's are cool, and a tie's are gray" {
  (party, sign): (Party?, Int) = each((:amber, 1), (:teal, -1), (none, 0))
  expect red_over_blue(bright(party)).sign() == sign and red_over_blue(deep(party)).sign() == sign
}
