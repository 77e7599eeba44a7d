import ./job { make_job }
import ./plan { Press }
import ./samples { order, sketch_stretches }

fn parts(typed: Str) -> (Text, Int, Int) {
  damage = parse(typed)
  (damage.line, damage.roll, damage.used)
}

expect parts("north:3") == ("north", 3, 0)
expect parts("west:01+600") == ("west", 1, 600)
expect parts("hall:2+3:4+5") == ("hall:2+3", 4, 5)

test "a malformed roll is refused" {
  typed =
    each("", "north", "3", ":3", "n:", "n:+3", "n:3+", "n:-3", "n:3+-1", "n:3+1+1", "n:3.0", "n: 3")
  expect parse(typed) fails BadRoll { .. }
}

// Its rolls are ccc for west, and aaa, aa| and bb for Café. East has none.
fn outcome(typed: [Text]) -> Text {
  wanted = [
    order("c", "west", 499, 3),
    order("a", "Café", 499, 5),
    order("b", "Café", 299, 2),
    order("d", "east", 299, 0),
  ]

  job = make_job(wanted, Press { lanes: 2, capacity: 4 })
  left = remainders(job, ["west", "Café", "east"], typed.map(one => parse(one))) catch e {
    return "{e}"
  }

  left.map((to, roll) => "{to}: {sketch_stretches(roll)}").join("; ")
}

test "rolls are taken by line and then by number, and shown as the orders have them" {
  expect outcome(["CAFE\u{301}:3", " café :2+1", "West:1+2"])
    == "west, roll 1: c; Café, roll 2: a|; Café, roll 3: bb"
}

expect outcome(["Café:2+2"]) == "Café, roll 2: |"
expect outcome(["Cafe:1"]) == "--roll Cafe:1: the job has no line Cafe"

test "a roll that the job lacks is refused" {
  typed = each("west:0", "west:2", "west:99999999999999999999", "east:1")
  expect outcome(["Café:1", typed]) == "--roll {typed}: line {typed[..4]} has no such roll"
}

test "a roll that's named twice is refused, however it's spelled and whatever was used" {
  first = each("west:1", "west:1+3")
  again = each("west:1", "WEST:01+1", "west:1+9")
  expect outcome([first, "Café:1", again]) == "--roll {again}: line west, roll 1 is named twice"
}

test "a roll with only blanks or nothing left is refused" {
  typed = each("Café:3+2", "Café:3+3", "Café:3+4", "Café:3+99999999999999999999")
  expect outcome([typed]) == "--roll {typed}: there's nothing left, since the roll has 2 labels"
}
