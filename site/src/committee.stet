// One year's carnival committee: what it has carried, what it can afford, and how well it has done.
import ./attempt { Attempt }
import ./crew { Bib }
import ./damage { flattenings }
import ./motions { Choice, Motion, choice_count, fund, toggling_costs_the_price }
import ./rerun { rerun }

fn reruns(real: [Attempt], dawdler: Bib, choice: Choice) -> List<Attempt> {
  real.map(attempt => rerun(attempt, dawdler, choice))
}

// `fewest` is the treasurer's secret, which is worked out once, when the committee first sits.
pub type Committee {
  year: Int,
  real: List<Attempt>,
  dawdler: Bib,
  fewest: Int,
  pub readonly carried: Choice,
}
  // It never overspends.
  claim @carried.cost(@year) <= 10
  claim every choice: Choice {
    if choice.cost(@year) <= 10 { @fewest <= flattenings(reruns(@real, @dawdler, choice)) }
  }
  claim any choice: Choice {
    choice.cost(@year) <= 10 and @fewest == flattenings(reruns(@real, @dawdler, choice))
  }

pub fn Committee.new(year: Int, real: [Attempt], dawdler: Bib) -> Committee {
  claim result.year == year and result.real == real and result.dawdler == dawdler
  claim every motion: Motion { not result.carried.has(motion) }

  var fewest = flattenings(reruns(real, dawdler, Choice {}))
  for bits in 1..choice_count {
    invariant every tried: Choice {
      if tried.bits < bits and tried.cost(year) <= 10 {
        fewest <= flattenings(reruns(real, dawdler, tried))
      }
    }

    invariant any tried: Choice {
      tried.cost(year) <= 10 and fewest == flattenings(reruns(real, dawdler, tried))
    }

    choice = Choice { bits: u8(bits) }
    if choice.cost(year) <= fund {
      fewest = min(fewest, flattenings(reruns(real, dawdler, choice)))
    }
  }

  Committee { year, real, dawdler, fewest, carried: Choice {} }
}

pub fn Committee.price(self, motion: Motion) -> Int { motion.price(@year) }

pub fn Committee.money_left(self) -> Int {
  claim 0 <= result and result + @carried.cost(@year) == 10

  fund - @carried.cost(@year)
}

// How much more it would need to carry this motion, which is nothing if that's carried already.
pub fn Committee.shortfall(self, motion: Motion) -> Int {
  claim result == max(@carried.toggled(motion).cost(@year) - 10, 0)

  proof toggling_costs_the_price(@carried, motion, @year)

  if @carried.has(motion) { 0 } else { max(@price(motion) - @money_left(), 0) }
}

// Carries a motion if there's the money for it, or takes a carried one back.
pub fn Committee.toggle(edit self, motion: Motion) {
  spec wanted = (old @carried).toggled(motion)
  claim @carried == if wanted.cost(@year) <= 10 { wanted } else { old @carried }
  claim identical(self, Committee { ..old self, carried: @carried })

  // The money always comes back in full.
  claim if (old @carried).has(motion) { @money_left() == (old @money_left()) + @price(motion) }

  proof toggling_costs_the_price(@carried, motion, @year)

  if @shortfall(motion) == 0 { @carried = @carried.toggled(motion) }
}

// The day as it might have been.
pub fn Committee.attempts(self) -> List<Attempt> {
  claim result.size == @real.size
  claim every index, attempt in result { attempt == rerun(@real[index], @dawdler, @carried) }

  reruns(@real, @dawdler, @carried)
}

pub fn Committee.has_rosette(self) -> Bool {
  claim result == not any choice: Choice {
    choice.cost(@year) <= 10
      and flattenings(reruns(@real, @dawdler, choice)) < flattenings(@attempts())
  }

  flattenings(@attempts()) == @fewest
}
