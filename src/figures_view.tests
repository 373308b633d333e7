import ./kiosk { Kiosk }

const wards: List<Text> = [
  "2,984 -0.5% 1,102 1,127 ▲",
  "2,895 -3.5% 1,329 836 ●",
  "3,119 +4.0% 1,176 1,155 ●",
  "3,111 +3.7% 1,078 1,249 ▲",
  "3,051 +1.7% 1,067 1,218 ▲",
  "2,971 -1.0% 1,078 1,145 ▲",
  "2,869 -4.4% 1,114 1,032 ●",
]

fn rows_on(edit kiosk: Kiosk) -> List<Text> {
  kiosk.read_screen().figures().map(row => row.words.join(" "))
}

test "d shows the figures of Wards, and then the chart again" {
  var kiosk = Kiosk()
  chart = kiosk.press(" ")
  expect kiosk.press("d").contains("an equal share, 3,000.") and rows_on(edit kiosk) == wards
  expect kiosk.press("d") == chart
}

test "the figures are those of the live map, an example or the starting map, whichever is shown" {
  var kiosk = Kiosk(seed: 7)
  kiosk.press("cd")
  kiosk.pause_at(54)
  expect rows_on(edit kiosk).has("3,149 +5.0% 1,176 1,176 =")

  live = kiosk.pause_at(100)
  expect kiosk.press("5").contains("Map 92,")
  rows = rows_on(edit kiosk)
  expect rows.has("2,999 0.0% 1,130 1,111 ●") and rows.any(row => row.starts_with("2,997 -0.1% "))

  kiosk.press("v")
  expect rows_on(edit kiosk) == wards
  expect kiosk.press("td") == live
}

test "a letter stays put through a merge, and until its own district is redrawn" {
  var kiosk = Kiosk(seed: 7)
  kiosk.press("nd")
  var before = kiosk.drawn_map()
  for _ in 0..20 {
    expect kiosk.wait(1).contains("districts merge")
    expect kiosk.drawn_map().letters == before.letters

    kiosk.wait(2)
    after = kiosk.drawn_map()
    unchanged = before.districts.filter(ids => after.districts.has(ids)).flat_map(ids => ids)
    kept = before.letters.filter(((_, id)) => unchanged.has(id))
    expect kept.size == 5 and kept.all(letter => after.letters.has(letter))
    before = after
  }
}
