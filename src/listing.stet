// Writes the roll list's entries for the rolls that were laid out.
import ./destination { Destination }
import ./labels { Label, Sheet }
import ./layout { roll_in }
import ./roll_list { Entry }
import ./rolls { Roll, label_count }
import ./rules {
  Printed, describes, is_listed_truly, orders_on, received_from, rolls_for, slit_roll, sums_up,
}
import ./sequence { Stretch, spelled_out }

// Returns an entry for each of a run's rolls, whose `line` is a position in `destinations`.
pub fn list_rolls(
  file: Text,
  sheet: Sheet,
  run: [Roll],
  destinations: [Destination],
  edit numbers: Numbers,
) -> List<Entry> {
  proved require run.size <= sheet.lanes
  proved require every roll in run { not spelled_out(roll.stretches).is_empty() }
  proved require every lane in 1..=sheet.lanes { slit_roll(sheet, lane) == roll_in(run, lane - 1) }

  claim is_listed_truly(Printed { file, sheet, entries: result })
  claim every to: Destination {
    received_from(sheet, result, to) == labels_to(to, run, destinations)
  }

  claim every to: Destination { rolls_for(result, to) == rolls_to(to, run, destinations) }
  claim numbers.given == old numbers.given + result
  claim identical(numbers.totals, old numbers.totals)

  length = sheet.rows.sum(row => Int(row.repeat))
  var entries = List<Entry>()
  for done, roll in run {
    invariant entries.size == done
    invariant every at, entry in entries {
      entry.file == file and entry.lane == at + 1 and describes(entry, sheet)
    }

    (first_order, last_order) = outer_orders(roll.stretches)
    (stickers, dividers) = stickers_and_dividers(roll.stretches)
    Destination { line, replaces } = destinations[roll.line]
    var entry = Entry {
      file,
      lane: done + 1,
      line,
      replaces,
      roll: 0,
      of: 0,
      stickers,
      dividers,
      blanks: length - label_count(roll.stretches),
      first_order,
      last_order,
    }

    numbers.fill_in(edit entry)
    entries.push(entry)
  }

  prove every lane in 1..=run.size { entries[lane - 1].lane == lane }
  entries
}

pub spec fn labels_to(to: Destination, run: [Roll], destinations: [Destination]) -> [Label] {
  run.flat_map(roll => if destinations.get(roll.line) == to {
    spelled_out(roll.stretches)
  } else {
    []
  })
}

pub spec fn rolls_to(to: Destination, run: [Roll], destinations: [Destination]) -> Int {
  run.count(roll => destinations.get(roll.line) == to)
}

fn stickers_and_dividers(stretches: [Stretch]) -> (Int, Int) {
  claim result.0 == orders_on(spelled_out(stretches)).size
  claim result.1 == spelled_out(stretches).count(label => label is :divider)

  var stickers = 0, dividers = 0
  for done, stretch in stretches {
    invariant stickers == orders_on(spelled_out(stretches[..done])).size
    invariant dividers == spelled_out(stretches[..done]).count(label => label is :divider)

    proof rules.adding_labels(spelled_out(stretches[..done]), stretch.label, stretch.count)
    match stretch.label {
      :sticker(_) => stickers += stretch.count
      :divider => dividers += stretch.count
      :blank => {}
    }
  }

  (stickers, dividers)
}

// Returns the first and last orders, which are empty if there's no sticker.
fn outer_orders(stretches: [Stretch]) -> (Text, Text) {
  claim result.0 == (orders_on(spelled_out(stretches)).first() else "")
  claim result.1 == (orders_on(spelled_out(stretches)).last() else "")

  var ids = List<Text>()
  for done, stretch in stretches {
    invariant ids.first() == orders_on(spelled_out(stretches[..done])).first()
    invariant ids.last() == orders_on(spelled_out(stretches[..done])).last()

    proof rules.adding_labels(spelled_out(stretches[..done]), stretch.label, stretch.count)
    if stretch.label is :sticker(sticker) { ids.push(sticker.order) }
  }

  (ids.first() else "", ids.last() else "")
}

// Numbers each destination's rolls, as in "roll 2 of 5". `given` has the entries that it has
// numbered.
pub type Numbers {
  pub readonly totals: Map<Destination, Int>,
  so_far: Map<Destination, Int> = Map(),
  pub readonly given: ProofOnly<List<Entry>> = proof_only([]),
}
  claim every to: Destination { (@so_far.get(to) else 0) == rolls_for(@given, to) }
  claim every at, entry in @given {
    entry.roll == rolls_for(@given[..at], entry.destination()) + 1
      and entry.of == (@totals.get(entry.destination()) else 0)
  }

pub fn Numbers.new(runs: [List<Roll>], destinations: [Destination]) -> Numbers {
  claim result.given.is_empty()
  claim every to: Destination {
    (result.totals.get(to) else 0) == runs.sum(run => rolls_to(to, run, destinations))
  }

  var totals = Map<Destination, Int>()
  for run in runs {
    spec before = totals
    for at, roll in run {
      invariant every to: Destination {
        (totals.get(to) else 0) == (before.get(to) else 0) + rolls_to(to, run[..at], destinations)
      }

      totals.get_or_insert(destinations[roll.line], 0) += 1
    }
  }

  Numbers { totals }
}

fn Numbers.fill_in(edit self, edit entry: Entry) {
  claim entry == Entry { ..old entry, roll: entry.roll, of: entry.of }
  claim @given == old @given + [entry] and identical(@totals, old @totals)

  edit count = @so_far.get_or_insert(entry.destination(), 0)
  count += 1
  entry.roll = count
  entry.of = @totals.get(entry.destination()) else panic("every roll was counted")
  @given = proof_only(@given + [entry])
}
