import ./labels { Row }
import ./samples { sketch_stretches, sticker_label }

// The first lane unwinds as its leader, |aaab| and then two blanks. The second is all blanks.
fn left_after(used: Size, lane: Int = 1, leader: Size = 0) -> Text {
  a = sticker_label("a")
  b = sticker_label("b")
  printed: List<(Label, Int)> = [
    (:blank, 1),
    (:blank, 1),
    (:divider, 1),
    (b, 1),
    (a, 2),
    (a, 1),
    (:divider, 1),
  ]

  rows = (printed + List.filled(leader, (Label.blank, 1))).map(((label, repeat)) => Row {
    repeat,
    labels: [label, :blank],
  })

  sketch_stretches(left_on(Sheet { lanes: 2, rows }, lane, used), between: " ")
}

expect left_after(0) == "| aaa b |"
expect left_after(1) == "aaa b |"
expect left_after(3) == "a b |"
expect left_after(5) == "|"
expect left_after(each(6, 7, 8, 9, Size.largest())) == ""
expect left_after(0, lane: 2) == ""

test "a leader is neither counted as used nor left on the roll" {
  used = each(0..=7)
  lane = each(1, 2)
  expect left_after(used, lane, leader: each(1, 3)) == left_after(used, lane)
}
