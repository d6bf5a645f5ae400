// Attempts that are simple enough to work out by hand, and choices of motions.
import ./attempt { Attempt, metre }
import ./crew { Place, crew_size }
import ./day { Day }
import ./motions { Choice, Motion }
import ./rerun { rerun }

// At a metre a second and a tenth of a second each, everybody loses 10 cm. Bib 1 has the tail.
pub fn tidy() -> Attempt {
  var sample = Attempt {
    number: 1,
    shouter: :major,
    gap: 35 * metre,
    speed: 1000,
    line_up: [1; crew_size],
    delays: [100; crew_size],
  }

  for place in 0..crew_size { sample.line_up[place] = place + 1 }
  sample
}

pub fn late_at(place: Place) -> Attempt {
  var sample = tidy()
  sample.delays[place] = 1500
  sample
}

// The gap is two metres shorter than the dragon.
pub fn cramped() -> Attempt { Attempt { ..tidy(), gap: 32 * metre } }

pub fn choice_of(motions: [Motion]) -> Choice {
  var choice = Choice {}
  for motion in motions { choice = choice.toggled(motion) }
  choice
}

pub fn affordable_choices(year: Int) -> List<Choice> {
  var choices: List<Choice> = [Choice {}]
  for motion in Motion.all {
    choices.append(choices.map(choice => choice.toggled(motion)))
  }

  choices.filter(choice => choice.cost(year) <= 10)
}

// Una Doyle, bib 21, is the dawdler.
pub fn reruns_of_1974(motions: [Motion]) -> List<Attempt> {
  Day(1974).attempts.map(attempt => rerun(attempt, 21, choice_of(motions)))
}
