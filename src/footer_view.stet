// The lines under a page: its notes, and then two rows of keys.
import extra/term_ui as ui
import ./exhibit { Exhibit, Notice }
import ./palette
import ./party_view
import ./plan { tolerance_percent }

const rules_of_every_map: Text = "Lines ignore votes. Districts stay connected and within {tolerance_percent}% of equal population."

pub fn show(state: Exhibit, is_unattended: Bool) {
  match state.page {
    :live_map | :starting_map | :example(_) => {
      note(party_view.legend)
      explanation_or_note(state, rules_of_every_map)
    }
    :samples => {
      note("")
      explanation_or_note(state, rules_of_every_map)
    }
    // The captions leave room for only one line.
    :extremes => explanation_or_note(state, party_view.legend)
  }

  offer_keys(state, is_unattended)
}

fn note(text: Str) { ui.label(text, style: palette.ink(palette.muted)) }

// An explanation about m or Yours takes the place of the usual note.
fn explanation_or_note(state: Exhibit, usual_note: Str) {
  notice = state.notice else return note(usual_note)
  ui.label(explanation(notice, state.start().name), style: palette.ink(palette.start))
}

fn explanation(notice: Notice, start_name: Str) -> Text {
  match notice {
    :example_not_taken =>
      "Votes pick the examples, and lines must ignore votes. Use m on the live map."
    :yours_splits(neighborhood) =>
      "Yours splits {neighborhood.name}, which has to stay whole, so the start is {start_name}."
  }
}

fn offer_keys(state: Exhibit, is_unattended: Bool) {
  requirements = state.walk.requirements
  key_hints([
    ("c", "compact: {if requirements.favors_compact { "on" } else { "off" }}"),
    ("n", "whole: {requirements.kept_whole?.name else "none"}"),
    ("s", "start: {state.start().name}"),
    ("m", "start here"),
    ("+-", state.pace.name),
  ])

  var hints: List<(Text, Text)> = [
    ("space", if state.is_paused { "resume" } else { "pause" }),
    ("v", if state.page is :starting_map { "back" } else { "view start" }),
    ("t", if state.page is :samples { "back" } else { "table" }),
    ("0-7", "examples"),
    ("e", if state.page is :extremes { "back" } else { "extremes" }),
    ("d", if state.shows_figures and state.page.has_one_map() { "chart" } else { "figures" }),
  ]

  if not is_unattended { hints.push(("q", "quit")) }
  key_hints(hints)
}

fn key_hints(hints: [(Text, Text)]) {
  ui.row(
    gap: 2,
    () => for (key, action) in hints {
      ui.row(gap: 1, () => {
        ui.label(key, style: palette.bold_ink(palette.text))
        ui.label(action, style: palette.ink(palette.muted))
      })
    },
  )
}
