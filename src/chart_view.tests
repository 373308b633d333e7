import ./requirements { Requirements }

test "bars are in proportion to their counts, and the start is marked" {
  var tally = Tally.new(Requirements {}, 3, start_seats: 1), frame = Frame.new((22, 4))
  for _ in 0..10 { tally.add(2) }
  for _ in 0..3 { tally.add(3) }
  draw_bars(edit frame, tally, current_seats: 2, colors: :full)
  expect frame.text().trim_end().lines()
    == ["       0│", "start ▶1│█ 1", "       2│██████████ 10", "       3│███ 3"]
}

test "a bar never outgrows the chart, and only a count of 0 has none" (count: u32, other: u32) {
  bar = bar_of(count, full_scale(max(count, other)), full_width: 12)
  expect bar.char_count() <= 12 and bar.is_empty() == (count == 0)
}
