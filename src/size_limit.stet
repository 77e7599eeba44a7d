// Refuses a job that's too large to begin, which usually means a mistyped count.
import ./failure { unusable }
import ./job { rolls_if_full }
import ./orders { Order }
import ./plan { Press }
import ./rules { fewest_rolls, ordered }

const max_rolls = 20_000

pub fn check_size(wanted: [Order], press: Press) {
  claim succeeds == is_within_limit(wanted, press)

  if press.leader >= press.capacity {
    if wanted.all(order => order.stickers == 0 and order.spares == 0) { return }
    fail unusable("--leader must be less than --capacity, to leave room for a sticker")
  }

  rolls = rolls_if_full(wanted, press)
  if rolls > max_rolls {
    limit = max_rolls.with_commas()
    fail unusable("the job needs at least {rolls.with_commas()} rolls, and the limit is {limit}")
  }
}

// If a leader fills a whole roll, no number of rolls can hold a sticker.
pub spec fn is_within_limit(wanted: [Order], press: Press) -> Bool {
  if press.leader < press.capacity {
    fewest_rolls(wanted, press) <= 20_000
  } else {
    every order in wanted { ordered(order) == 0 }
  }
}
