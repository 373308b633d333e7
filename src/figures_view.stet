// A table of the districts' figures, with each row under the letter that's drawn in its district.
import extra/term_ui as ui
import ./election { Election, Party }
import ./figures { Figures }
import ./map_view
import ./palette
import ./party_view
import ./plan { District, Plan }
import ./town { Town }
import ./view_parts { cell }

// With a letter, four figures and a winner, a row takes the 30 columns that are beside the map in
// the smallest window.
const letter_width = 2
const figure_width = 6
const winner_width = 4

pub fn show(election: Election, plan: Plan) {
  muted = palette.ink(palette.muted)
  ui.label("The districts of this map", style: palette.bold_ink(palette.text))
  ui.row(() => {
    cell("Residents", muted, letter_width + 2 * figure_width)
    cell("Votes", muted, 2 * figure_width)
  })

  ui.row(() => {
    cell("", muted, letter_width)
    for heading in ["Total", "Diff."] { cell(heading, muted, figure_width) }
    for party in [Party.amber, :teal] { cell(party.title, muted, figure_width) }
    cell("Won", muted, winner_width)
  })

  for district, row in figures.of_districts(plan, election) {
    district_row(district, row, plan.town)
  }

  ui.spacer()
  share = plan.town.population / plan.town.district_count
  ui.text("Diff. is the difference from an equal share, {share.with_commas()}.", style: muted)
}

fn district_row(district: District, row: Figures, town: Town) {
  winner = row.votes.leader()
  ui.row(() => {
    ui.label(map_view.letter(district), style: palette.letter(), width: :fixed(letter_width))
    cell(row.residents.with_commas(), palette.ink(palette.text), figure_width)
    cell(row.difference(town), palette.ink(palette.text), figure_width)
    cell(row.votes.amber.with_commas(), palette.ink(palette.bright(:amber)), figure_width)
    cell(row.votes.teal.with_commas(), palette.ink(palette.bright(:teal)), figure_width)
    cell(party_view.mark(winner), palette.bold_ink(palette.bright(winner)), winner_width)
  })
}
