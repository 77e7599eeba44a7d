import ./samples { order, sketch }
import ./sequence { packing_sequence }

fn sketches(sheet: Sheet) -> List<Text> {
  sheet.rows.map(row => "{row.repeat} {row.labels.map(label => sketch(label)).join("")}")
}

test "rolls are printed backwards, blanks first, in as few rows as they allow" {
  north = packing_sequence([order("a", "north", 499, 5), order("b", "north", 299, 4)])
  south = packing_sequence([order("c", "south", 499, 7)])
  rolls = [Roll { line: 0, stretches: north }, Roll { line: 1, stretches: south }]
  expect sketches(lay_out(rolls, 3)) == ["3 b..", "1 bc.", "1 |c.", "5 ac."]
}

test "the longest roll takes a single row" {
  stretches = packing_sequence([order("a", "north", 499, 0xffff_ffff)])
  expect sketches(lay_out([Roll { line: 0, stretches }], 1)) == ["4294967295 a"]
}

test "the leaders are printed last, even for a short roll" {
  north = packing_sequence([order("a", "north", 499, 5)])
  south = packing_sequence([order("c", "south", 499, 2)])
  rolls = [Roll { line: 0, stretches: north }, Roll { line: 1, stretches: south }]
  expect sketches(lay_out(rolls, 3, leader: 4)) == ["3 a..", "2 ac.", "4 ..."]
}
