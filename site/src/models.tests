// The puzzle's rules in plain form, for tests to compare the page with.
import ./attempt { Attempt }
import ./crew { Bib, Shouter }

// Goes by the delays, and not by the dots.
pub fn dawdler_of(attempts: [Attempt]) -> Bib {
  always_late = attempts[0].line_up.filter(
    bib => attempts.all(attempt => attempt.delays[attempt.place_of(bib)] >= 900)
  )
  [dawdler] = always_late else panic("just one carrier is always late")
  dawdler
}

// The columns in which a block's solid stripes start, given each row's radii. Dots of radius 4.5
// touch their neighbours.
pub fn stripe_starts(block: [List<F64>]) -> List<Int> {
  is_solid = List.filled_by(40, place => block.all(radii => radii[place] >= 4.5))
  List.filled_by(39, i => i + 1).filter(place => is_solid[place] and not is_solid[place - 1])
}

// In how many of one shouter's turns the carrier just tailward of this one isn't flattened.
pub fn clear_rows(attempts: [Attempt], shouter: Shouter, bib: Bib) -> Int {
  turns = attempts.filter(attempt => attempt.shouter == shouter)
  turns.count(attempt => attempt.squashes()[attempt.place_of(bib) - 1] <= 500_000)
}

pub fn has_faint_edge(attempts: [Attempt]) -> Bool {
  dawdler = dawdler_of(attempts)
  Shouter.all.any(shouter => clear_rows(attempts, shouter, dawdler) < 25)
}
