// What a reader sees in the shouters' order: columns of dots that run together into solid stripes.
import ./attempt { Attempt, is_flattened, squash_carries_over }
import ./crew { Bib, Place, Shouter, crew_size, in_bib_order }
import ./day { Day }
import ./inquiry { Row, row_of }
import ./orders { turns_of }

// From this squash on, a dot's radius is printed as 4.5, and it runs into those above and below it.
pub const solid_squash = 701_686

// A stripe's edge can be seen if the dot on its left is unflattened in this many rows of the 40.
const fewest_clear_rows = 25

fn block_of(shouter: Shouter, attempts: [Attempt]) -> List<Row> {
  turns_of(shouter, attempts).map(index => row_of(attempts[index]))
}

// The column under this bib is solid all the way down, and the one on its left isn't. Only the top
// row's bibs are printed.
spec fn starts_stripe(block: [Row], bib: Bib) -> Bool {
  block.size > 0 and any place in 1..crew_size {
    block[0].bibs[place] == bib
      and (every row in block { row.dots[place] >= solid_squash })
      and any row in block { row.dots[place - 1] < solid_squash }
  }
}

pub spec fn starts_stripe_in_every_block(attempts: [Attempt], bib: Bib) -> Bool {
  every shouter: Shouter { starts_stripe(block_of(shouter, attempts), bib) }
}

fn is_solid(block: [Row], place: Place) -> Bool {
  block.all(row => row.dots[place] >= solid_squash)
}

fn stripe_starters(block: [Row]) -> List<Bib> {
  claim every bib: Bib { result.has(bib) == starts_stripe(block, bib) }

  var found = List<Bib>()
  for place in 1..crew_size {
    if is_solid(block, place) and not is_solid(block, place - 1) {
      found.push(block[0].bibs[place])
    }
  }

  found
}

// The answers to the caption's question, "Which number starts a solid stripe in all five?"
pub fn suspects(attempts: [Attempt]) -> List<Bib> {
  claim every bib: Bib {
    result.has(bib) == starts_stripe_in_every_block(attempts, bib)
  }

  starters = Shouter.all.map(shouter => stripe_starters(block_of(shouter, attempts)))
  in_bib_order().filter(bib => starters.all(bibs => bibs.has(bib)))
}

pub fn has_clear_edge(block: [Row], bib: Bib) -> Bool {
  clear_rows = block.count(
    row => row.bibs.find(bib) is some(place) and place > 0 and not is_flattened(row.dots[place - 1])
  )
  clear_rows >= fewest_clear_rows
}

pub fn has_clear_edge_in_every_block(attempts: [Attempt], bib: Bib) -> Bool {
  Shouter.all.all(shouter => has_clear_edge(block_of(shouter, attempts), bib))
}

// The caption's question has this one answer, and a reader can see it.
pub fn is_fair_puzzle(attempts: [Attempt], dawdler: Bib) -> Bool {
  suspects(attempts) == [dawdler] and has_clear_edge_in_every_block(attempts, dawdler)
}

// However a day is dealt, and before it's checked, the dawdler's dot is solid in every row.
pub proof fn dawdler_prints_solid(day: Day, index: Int, place: Place) {
  require 0 <= index < day.attempts.size
  require day.is_dawdler(day.attempts[index].line_up[place])
  claim row_of(day.attempts[index]).dots[place] >= solid_squash

  squash_carries_over(day.attempts[index], place)
}
