// districts [--seed N] [--unattended]
//
// Runs the exhibit on the terminal until someone quits.
import cli
import io
import screen_io { ScreenIo }
import terminal
import extra/term_ui as ui
import ./exhibit { Exhibit }
import ./keyboard { Input, InputState, Keyboard }
import ./larkhaven
import ./larkhaven_votes
import ./palette { Palette }
import ./view

// Redraws the districts of an invented town, and tallies how the same votes turn out.
data Options {
  // draw the same series of maps as another run with this number
  seed: Int?,
  // ignore q, Q and Ctrl-Z (Ctrl-C or a signal still ends it),
  // and go back to the live map after two minutes without a key
  unattended: Bool,
}

Options is cli.Cli { seed as "--seed N" }

// How long the program has to finish after a signal such as SIGTERM.
const time_to_stop = 5s

// Takes over the terminal, runs the view until it ends, and then puts the terminal back.
fn run_on_screen(edit state: Exhibit, is_unattended: Bool) -> ui.Ending {
  (ending, received) = terminal.full_screen(time_to_stop, screen => with ScreenIo = screen.io() {
    setup = view.Setup { colors: Palette.for_terminal(ScreenIo.palette()), is_unattended }
    with Input = InputState(), ScreenIo = Keyboard {} {
      ui.run(
        edit state,
        ui.Options { uses_mouse: false },
        (edit draft, edit provider) => with ui.View = edit provider {
          view.show(edit draft, setup)
        },
      )
    }
  })

  // If a signal stopped the program, it exits by that signal once main has returned.
  if received is some(signal) { Signals.exit_with_signal(signal) }
  ending
}

// The votes have no say in what an exhibit begins with. Its seed is the user's or a random one, and
// its starting maps and neighborhoods are just as the town gives them.
claim before Exhibit.new(starts, neighborhoods, _, seed) {
  (any cli.read<Options>(_, _, _, _, _) returned options {
    if options.seed is some(chosen) {
      seed == chosen
    } else {
      Random.below(Int.max_value()) returned seed
    }
  })
    and (any larkhaven.starting_maps() returned given { identical(starts, given) })
    and (any larkhaven.neighborhoods() returned given { neighborhoods == given })
}

fn main() -> u8 {
  options = cli.read<Options>("districts") catch e { return cli.report(e) }
  seed = options.seed else Random.below(Int.max_value())
  var state =
    Exhibit.new(larkhaven.starting_maps(), larkhaven.neighborhoods(), larkhaven_votes.votes(), seed)
  ending = run_on_screen(edit state, options.unattended) catch e {
    return io.report(1, "districts: can't use the terminal: {e}")
  }

  match ending {
    :quit => 0
    :interrupted => 130  // as a shell reports Ctrl-C
  }
}
