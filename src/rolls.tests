import ./samples { order, sketch_stretches }
import ./sequence { packing_sequence }

fn sketches(runs: [List<Roll>]) -> List<List<Text>> {
  runs.map(run => run.map(roll => sketch_stretches(roll.stretches)))
}

test "an order carries on from one roll to the next" {
  north = packing_sequence([order("a", "north", 499, 5), order("b", "north", 299, 2)])
  south = packing_sequence([order("c", "south", 499, 3)])
  expect sketches(cut_rolls([north, south], Press { lanes: 2, capacity: 4 }))
    == [["aaa", "aa|"], ["bb", "ccc"]]
}

test "a price change between two rolls keeps its divider" {
  north = packing_sequence([order("a", "north", 499, 2), order("b", "north", 299, 1)])
  expect sketches(cut_rolls([north], Press { lanes: 1, capacity: 2 })) == [["aa"], ["|b"]]
}
