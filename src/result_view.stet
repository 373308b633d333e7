// Sets the town's vote, which never changes, beside the seats that it wins on one map.
import extra/term_ui as ui
import extra/tui { Run }
import ./election { Election, Party }
import ./palette
import ./party_view { in_color, mark }
import ./plan { Plan }

pub fn show(election: Election, plan: Plan) {
  votes = election.in_town()
  ui.label("The votes never change", style: palette.ink(palette.muted))
  ui.styled_text(party_view.totals(votes.amber, votes.teal))
  ui.label("Districts won on this map", style: palette.ink(palette.muted))
  ui.styled_text(seat_runs(election.winners(plan)))
}

// As in "Amber 3 ● ● ● ▲ ▲ ▲ ▲ 4 Teal", with any ties in the middle.
fn seat_runs(winners: [Party?]) -> List<Run> {
  amber = winners.count(winner => winner == :amber)
  teal = winners.count(winner => winner == :teal)
  [
    in_color(:amber, "{Party.amber.title} {amber} {marks(:amber, amber)}"),
    in_color(none, marks(none, winners.size - amber - teal)),
    in_color(:teal, "{marks(:teal, teal)}{teal} {Party.teal.title}"),
  ]
}

fn marks(winner: Party?, seats: Size) -> Text { "{mark(winner)} ".repeat(seats) }

test "a tied district is shown between the parties' seats" {
  runs = seat_runs([:teal, none, :amber, :teal])
  expect runs.map(run => run.text).join("") == "Amber 1 ● = ▲ ▲ 2 Teal"
}
