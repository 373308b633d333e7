// Notices when the visitors have gone.
import bytes { encode_to, try_decode }
import extra/term_ui as ui

// How long an unattended exhibit waits for another key before it goes back to the live map.
const idle_time = 2m

// Returns true once, when no key has come for `idle_time`. Call it before any key's handler, since
// it doesn't see a key that an earlier one has taken.
pub fn has_been_left_alone() -> Bool {
  var is_due = false
  ui.with_state("idle", "", 0, try_decode<Int>, encode_to<Int>, (edit key_count) => {
    // A key that the library has no name for, such as the keypad's 5, is `:unknown`. Unlike
    // `intercept_keys`, this sees those too.
    ui.on_event(event => {
      if event is :key(_, _) | :paste(_) | :unknown(_) { key_count += 1 }
      false
    })

    // A new name begins a new timer.
    is_due = ui.after("key {key_count}", idle_time)
  })

  is_due
}
