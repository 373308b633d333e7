import ./redraw { Pair, Redraw }
import ./requirements { Neighborhood }
import ./small_towns { square_plan }

fn stairs() -> Plan { square_plan("1 1 2\n1 2 2\n3 3 3", districts: 3) }

fn drawn(stage: Stage, requirements: Requirements = Requirements {}) -> Frame {
  var frame = Frame.new((10, 7))
  plan = stairs()
  amber_votes = [90, 90, 10, 55, 10, 45, 50, 50, 50]
  election = Election.new(amber_votes.map(amber => Votes { amber, teal: 100 - amber }))
  draw(
    edit frame,
    Scene { plan, stage, election, requirements, colors: :full },
    Scale { across: 3, down: 2 },
  )
  frame
}

test "borders run between districts and along the shore, and nowhere else" {
  expect drawn(:settled).text().trim_end() == """
    ╭─────┬──╮
    │●  ● │▲ │
    │  ╭──╯  │
    │• │▲  ▴ │
    ├──┴─────┤
    │=  =  = │
    ╰────────╯
    """
}

test "merged districts have no border between them, and their voters stay put" {
  frame = drawn(:merged(Redraw { pair: Pair { first: 0, second: 1 }, plan: stairs() }))
  expect frame.text().trim_end() == """
    ╭────────╮
    │●  ●  ▲ │
    │        │
    │•  ▲  ▴ │
    ├────────┤
    │=  =  = │
    ╰────────╯
    """
}

test "only the border that was just drawn stands out" {
  rows = drawn(:split(Pair { first: 0, second: 1 })).runs()
  fresh = rows.flat_map(runs => runs.filter(run => run.style == Palette.full.fresh_border()))
  expect fresh.map(run => run.text) == ["┬", "│", "╭──╯", "│", "┴"]
}

test "a district takes the color of its winner" {
  runs = drawn(:settled).runs().flat_map(row => row)
  backgrounds =
    ["•", "▴", "="].map(glyph => runs.first_where(run => run.text == glyph)?.style.background)
  expect backgrounds
    == [Palette.full.fill(:amber), Palette.full.fill(:teal), Palette.full.fill(none)]
}

test "the neighborhood that has to stay whole is shaded" {
  required = Requirements { kept_whole: Neighborhood { name: "Quay", blocks: [6, 7] } }
  text = drawn(:settled, required).text()
  expect text.lines()[5] == "│=░░=░ = │" and text.count("░") == 3
}
