// What the carnival committee can vote for, and what it costs, in pounds.
import ./day { first_year }

pub const fund = 10

pub table Motion | label: Str             | effect: Str                   | first_price: u8 {
  front          | "Dawdler to the front" | "With nobody left to tell."   | 2
  elocution      | "Elocution lessons"    | "The dawdler speaks up."      | 6
  tea            | "Strong tea"           | "Wakes the other latecomers." | 5
  pub_trip       | "Band to the pub"      | "Nobody is drowned out."      | 4
  speed_limit    | "Speed limit"          | "0.90 m/s at most."           | 3
  vans           | "Move the vans"        | "2 m more gap, up to 36 m."   | 3
}

// Each year, a motion takes the price that the one below it had, and the last takes the first's.
pub fn Motion.price(self, year: Int) -> Int {
  claim 2 <= result <= 6

  // The prices come round again after `count` years, so whole rounds don't matter. Dropping them
  // first keeps the subtraction from overflowing, whatever the year.
  count = Motion.all.size
  lines_moved = year % count - first_year
  Motion.all[(Int(self) + lines_moved).floor_mod(count)].first_price
}

pub proof fn prices_move_up(motion: Motion, year: Int) {
  require year < Int.max_value()
  claim motion.price(1974) == motion.first_price
  claim motion.price(year + 1) == (Motion.all.get(Int(motion) + 1) else :front).price(year)
}

pub const choice_count = 64

// Some of the motions, with a bit for each. Unlike a Set, it can't remember which came first.
pub data Choice { bits: u8 = 0 } where bits < choice_count

fn Motion.bit(self) -> u8 { 1 << Int(self) }

pub fn Choice.has(self, motion: Motion) -> Bool { (@bits & motion.bit()) != 0 }

pub fn Choice.toggled(self, motion: Motion) -> Choice {
  claim every other: Motion { (result.has(other) != @has(other)) == (other == motion) }

  Choice { bits: @bits ^ motion.bit() }
}

// In the order that they're printed.
pub fn Choice.motions(self) -> List<Motion> { Motion.all.filter(motion => @has(motion)) }

pub fn Choice.cost(self, year: Int) -> Int {
  Motion.all.sum(motion => if @has(motion) { motion.price(year) } else { 0 })
}

pub proof fn toggling_costs_the_price(choice: Choice, motion: Motion, year: Int) {
  claim choice.toggled(motion).cost(year) - choice.cost(year)
    == if choice.has(motion) { -motion.price(year) } else { motion.price(year) }
}
