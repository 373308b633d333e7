import ./small_towns { square_plan }

test "an example gives way only to a shorter border with the same result" {
  stepped = square_plan("1 1 1 1\n1 1 1 2\n1 2 2 2\n2 2 2 2")
  (across, down) =
    (square_plan("1 1 1 1\n1 1 1 1\n2 2 2 2\n2 2 2 2"), square_plan("1 1 2 2\n".repeat(4)))
  var gallery = Gallery.new(2)
  gallery.offer(stepped, seats: 1, number: 1)
  gallery.offer(across, seats: 2, number: 2)
  expect gallery.example(1)?.number == 1 and gallery.example(2)?.number == 2

  for at, plan in [down, across, stepped] { gallery.offer(plan, seats: 1, number: 3 + at) }
  expect gallery.example(1)?.number == 3 and gallery.example(1)?.plan.districts == down.districts
  expect gallery.example(0) is none and gallery.example(7) is none
}
