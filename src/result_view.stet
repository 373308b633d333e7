// Sets the town's vote, which never changes, beside the seats that it wins on one map.
import extra/term_ui as ui
import extra/tui { Run }
import ./election { Election, Party }
import ./palette
import ./plan { Plan }

pub fn show(election: Election, plan: Plan) {
  votes = election.in_town()
  ui.label("The votes never change", style: palette.ink(palette.muted))
  ui.styled_text([
    in_color(:amber, "● Amber {votes.amber.with_commas()}  "),
    in_color(:teal, "▲ Teal {votes.teal.with_commas()}"),
  ])

  ui.label("Districts won on this map", style: palette.ink(palette.muted))
  ui.styled_text(seat_runs(election.winners(plan)))
}

// As in "Amber 3 ● ● ● ▲ ▲ ▲ ▲ 4 Teal", with any ties in the middle.
fn seat_runs(winners: [Party?]) -> List<Run> {
  amber = winners.count(winner => winner == :amber)
  teal = winners.count(winner => winner == :teal)
  [
    in_color(:amber, "Amber {amber} " + "● ".repeat(amber)),
    in_color(none, "= ".repeat(winners.size - amber - teal)),
    in_color(:teal, "▲ ".repeat(teal) + "{teal} Teal"),
  ]
}

pub fn in_color(party: Party?, take text: Text) -> Run {
  Run { text, style: palette.bold_ink(palette.bright(party)) }
}

test "a tied district is shown between the parties' seats" {
  runs = seat_runs([:teal, none, :amber, :teal])
  expect runs.map(run => run.text).join("") == "Amber 1 ● = ▲ ▲ 2 Teal"
}
