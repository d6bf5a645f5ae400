// A whole day of attempts, seeded by its year. One carrier, the dawdler, is late in all of them.
import random { Rng }
import ./attempt { Attempt, Delay, reaction_time, shortest_late }
import ./conditions { Conditions }
import ./crew { Bib, Place, Shouter, crew_size, in_bib_order, is_whole_crew }
import ./relapse { is_relapse_of, relapse }
import ./stripes { has_clear_edge_in_every_block, is_fair_puzzle, starts_stripe_in_every_block }

pub const first_year = 1974
pub const attempt_count = 200
const most_deals = 10

// Even at the lowest speed, this is long enough to print a solid dot.
const shortest_dawdle = 1300

// The dawdler is private, so the rest of the page has to find them from the dots, as a reader does.
pub type Day {
  pub readonly attempts: List<Attempt>,
  dawdler: Bib,
  pub readonly last_years_dawdler: Bib? = none,
}
  claim @attempts.size == attempt_count
  claim every index, attempt in @attempts { attempt.number == index + 1 }
  claim every attempt in @attempts { is_whole_crew(attempt.line_up) }
  claim every attempt in @attempts {
    every delay in attempt.delays { delay >= reaction_time }
  }
  claim every shouter: Shouter {
    any attempt in @attempts { attempt.shouter == shouter }
  }
  // The chart prints one line of bibs for all of a shouter's attempts.
  claim every a in @attempts {
    every b in @attempts { a.shouter != b.shouter or a.line_up == b.line_up }
  }
  claim every attempt in @attempts { dawdles_in(attempt, @dawdler) }
  // Last year's dawdler is late whenever the Vicar isn't shouting.
  claim if @last_years_dawdler is some(bib) {
    every attempt in @attempts { attempt.shouter == :vicar or attempt.has_latecomer(bib) }
  }
  // Everybody else pays attention the first time.
  claim every bib: Bib {
    if @attempts[0].has_latecomer(bib) { bib == @dawdler or bib == @last_years_dawdler }
  }
  // Nobody but the dawdler is always late.
  claim every bib: Bib {
    bib == @dawdler or any attempt in @attempts { not attempt.has_latecomer(bib) }
  }

pub spec fn Day.is_dawdler(self, bib: Bib) -> Bool { bib == @dawdler }

// The tail's place is left out, since lateness there looks the same as hitting the van.
spec fn dawdles_in(attempt: Attempt, bib: Bib) -> Bool {
  any place in 1..crew_size {
    attempt.line_up[place] == bib and attempt.delays[place] >= shortest_dawdle
  }
}

pub fn Day.new(year: Int) -> Day {
  // The caption's question has one answer, and it's the right one.
  claim every bib: Bib {
    starts_stripe_in_every_block(result.attempts, bib) == result.is_dawdler(bib)
  }

  // A reader can see where that stripe starts.
  claim has_clear_edge_in_every_block(result.attempts, result.dawdler)

  claim if year <= 1974 {
    result.last_years_dawdler is none
  } else {
    result.last_years_dawdler == fair_deal(year - 1).dawdler
  }

  // Nobody relapses in the first year, and a dawdler of two years running has nothing to add.
  claim result.dawdler == fair_deal(year).dawdler
  claim if year <= 1974 or result.last_years_dawdler == result.dawdler {
    result.attempts == fair_deal(year).attempts
  } else {
    every i, attempt in result.attempts {
      relapser = fair_deal(year - 1).dawdler
      is_relapse_of(fair_deal(year).attempts[i], attempt, relapser, result.dawdler)
    }
  }

  dealt = fair_deal(year)
  if year <= first_year { return dealt }
  last_years_dawdler = fair_deal(year - 1).dawdler
  if last_years_dawdler == dealt.dawdler { return Day { ..dealt, last_years_dawdler } }

  attempts = relapse(dealt.attempts, last_years_dawdler, dealt.dawdler)
  if not is_fair_puzzle(attempts, dealt.dawdler) { panic("a relapse leaves the puzzle fair") }
  Day { attempts, dawdler: dealt.dawdler, last_years_dawdler }
}

// This settles who the dawdler is, with no regard to any other year.
fn fair_deal(seed: Int) -> Day {
  claim result.last_years_dawdler is none
  claim every bib: Bib {
    starts_stripe_in_every_block(result.attempts, bib) == result.is_dawdler(bib)
  }

  claim has_clear_edge_in_every_block(result.attempts, result.dawdler)

  // A freak run of luck can blur the edge of the dawdler's stripe, or give somebody else one in
  // every block. Such a day is dealt again, with the same dawdler.
  var rng = random.new(seed)
  dawdler = rng.between(1, crew_size)
  for _ in 0..most_deals {
    day = deal(edit rng, dawdler)
    if is_fair_puzzle(day.attempts, day.dawdler) { return day }
  }

  panic("nearly every deal is a fair puzzle")
}

fn deal(edit rng: Rng, dawdler: Bib) -> Day {
  conditions = Conditions(edit rng)
  turns = share_out_turns(edit rng, dawdler)

  var attempts = List<Attempt>()
  for index, formation in turns {
    progress = F64(index) / F64(attempt_count)
    var delays = conditions.prompt_delays(edit rng, progress)
    if index > 0 { add_lapses(edit rng, edit delays, formation) }
    delays[formation.dawdler_place] = rng.between(shortest_dawdle, 1700)
    attempts.push(Attempt {
      number: index + 1,
      shouter: formation.shouter,
      gap: conditions.gap(edit rng, progress),
      speed: conditions.speed(edit rng, progress),
      line_up: formation.line_up,
      delays,
    })
  }

  Day { attempts, dawdler }
}

// Each shouter lines the crew up in their own order, which scatters the dawdler's pile-ups over the
// chart. Each also has a mutineer, who is often late for that shouter, and makes a false trail.
type Formation {
  shouter: Shouter,
  line_up: [Bib; crew_size],
  dawdler_place: Place,
  mutineer_place: Place,
}

spec fn Formation.hides(self, dawdler: Bib) -> Bool {
  is_whole_crew(@line_up) and @dawdler_place > 0 and @line_up[@dawdler_place] == dawdler
}

// The dawdler and the mutineer stand in one of five stretches of the body. Those keep clear of the
// tail, where the van's pile-ups would cover theirs.
const first_stretch = 8
const stretch_length = 6
const stretch_count = 5

fn place_in_stretch(edit rng: Rng, stretch: Int) -> Place {
  first_stretch + stretch.floor_mod(stretch_count) * stretch_length + rng.below(4)
}

fn form_up(edit rng: Rng, shouter: Shouter, dawdler: Bib, stretch: Int) -> Formation {
  claim result.hides(dawdler) and result.shouter == shouter

  dawdler_place = place_in_stretch(edit rng, stretch)
  other_stretch = stretch + rng.between(2, 3)
  mutineer_place = place_in_stretch(edit rng, other_stretch)

  var line_up = in_bib_order()
  rng.shuffle(edit line_up)
  line_up.swap(dawdler_place, line_up.find(dawdler) else panic("every bib is in the line-up"))
  Formation { shouter, line_up, dawdler_place, mutineer_place }
}

// The formation for each attempt. Every shouter gets as many turns, in no order.
fn share_out_turns(edit rng: Rng, dawdler: Bib) -> List<Formation> {
  claim result.size == attempt_count
  claim every formation in result { formation.hides(dawdler) }
  claim every shouter: Shouter {
    any formation in result { formation.shouter == shouter }
  }

  claim every a in result {
    every b in result { a.shouter != b.shouter or a.line_up == b.line_up }
  }

  var stretches = List.filled_by(stretch_count, stretch => stretch)
  rng.shuffle(edit stretches)

  var formations = List<Formation>()
  for i, shouter in Shouter.all {
    formations.push(form_up(edit rng, shouter, dawdler, stretches[i]))
  }

  var turns = List.filled_by(attempt_count, turn => formations[turn % formations.size])
  prove every shouter: Shouter { turns[Int(shouter)].shouter == shouter }
  rng.shuffle(edit turns)
  turns
}

// Anybody can be late now and then.
fn add_lapses(edit rng: Rng, edit delays: [Delay; crew_size], formation: Formation) {
  if rng.chance(0.6) {
    delays[formation.mutineer_place] = rng.between(shortest_late, 1700)
  }

  if rng.chance(0.4) {
    place = rng.below(crew_size)
    delays[place] = rng.between(shortest_late, 1700)
  }
}
