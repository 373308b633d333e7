import ./redraw { Pair, Redraw }
import ./small_towns { square }

fn stairs() -> Plan {
  Plan.from_drawing(square(3, districts: 3), "1 1 2\n1 2 2\n3 3 3")
}

fn drawn(stage: Stage) -> Frame {
  var frame = Frame.new((10, 7))
  plan = stairs()
  draw(edit frame, Scene { plan, stage }, Scale { across: 3, down: 2 })
  frame
}

test "borders run between districts and along the shore, and nowhere else" {
  expect drawn(:settled).text().trim_end() == """
    ╭─────┬──╮
    │     │  │
    │  ╭──╯  │
    │  │     │
    ├──┴─────┤
    │        │
    ╰────────╯
    """
}

test "merged districts have no border between them" {
  frame = drawn(:merged(Redraw { pair: Pair { first: 0, second: 1 }, plan: stairs() }))
  expect frame.text().trim_end() == """
    ╭────────╮
    │        │
    │        │
    │        │
    ├────────┤
    │        │
    ╰────────╯
    """
}

test "only the border that was just drawn stands out" {
  rows = drawn(:split(Pair { first: 0, second: 1 })).runs()
  fresh = rows.flat_map(runs => runs.filter(run => run.style == palette.fresh_border))
  expect fresh.map(run => run.text) == ["┬", "│", "╭──╯", "│", "┴"]
}
