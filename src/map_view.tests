import ./small_towns { square }

test "borders run between districts and along the shore, and nowhere else" {
  plan = Plan.from_drawing(square(3, districts: 3), "1 1 2\n1 2 2\n3 3 3")
  var frame = Frame.new((10, 7))
  draw(edit frame, plan, Scale { across: 3, down: 2 })
  expect frame.text().trim_end() == """
    ╭─────┬──╮
    │     │  │
    │  ╭──╯  │
    │  │     │
    ├──┴─────┤
    │        │
    ╰────────╯
    """
}
