fn planned(
  needs: [Size],
  lanes: Lanes,
  capacity: Length,
  leader: Leader = 0,
) -> List<List<(Int, Int)>> {
  plan_runs(needs, Press { lanes, capacity, leader })
    .map(run => run.map(cut => (Int(cut.line), Int(cut.length))))
}

test "one line is spread over the lanes that would be blank" {
  expect planned([10_000], 4, 5000) == [[(0, 2500), (0, 2500), (0, 2500), (0, 2500)]]
}

test "a line that fills a roll exactly isn't split" {
  expect planned([5000, 5000], 2, 5000) == [[(0, 5000), (1, 5000)]]
}

test "long rolls are printed together, and so are short ones" {
  expect planned([10, 900, 12, 1000], 2, 1000) == [[(1, 900), (3, 1000)], [(0, 10), (2, 12)]]
}

test "a little too much for a roll goes with the short ones" {
  expect planned([1000, 1010, 10], 2, 1000) == [[(0, 1000), (1, 1000)], [(1, 10), (2, 10)]]
}

test "a roll is cut short enough to leave room for its leader" {
  expect planned([990], 1, 1000, leader: 10) == [[(0, 990)]]
  expect planned([991], 1, 1000, leader: 10) == [[(0, 496)], [(0, 495)]]
  expect planned([2], 1, 1000, leader: 999) == [[(0, 1)], [(0, 1)]]
}

test "a line that needs nothing gets no roll" {
  expect planned([0, 1], 3, 10) == [[(1, 1)]]
  expect planned([], 3, 10) == []
}

type Need = Int where 0 <= it <= 60
type UpToTwelve = Int where 1 <= it <= 12

test "no plan could have fewer runs" (
  needs: List<Need>,
  lanes: UpToTwelve,
  room: UpToTwelve,
  leader: Need,
) {
  // A roll serves one line, so the fewest rolls come from filling each before starting the next.
  var rolls = 0
  for need in needs {
    for _ in 0..need by room { rolls += 1 }
  }

  runs = plan_runs(needs.map(need => Size(need)), Press { lanes, capacity: leader + room, leader })
  expect (runs.size - 1) * lanes < rolls <= runs.size * lanes
}
