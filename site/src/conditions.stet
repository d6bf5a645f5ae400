// What drifts as the day goes on: the vans shuffle, and the silver band marches up and down.
// They change slowly, so the attempts in their own order look like a picture.
//
// `progress` runs from 0 at the first attempt to 1 at the end of the day.
import math { tau }
import random { Rng }
import ./attempt { Delay, Gap, Speed, centimetre, longest_prompt, reaction_time }
import ./crew { crew_size }

// How far through its cycle each thing is when the day begins.
pub type Conditions { vans: F64, band: F64 }

pub fn Conditions.new(edit rng: Rng) -> Conditions {
  Conditions { vans: rng.float(), band: rng.float() }
}

// Swings smoothly between 0 and 1.
fn wave(cycles: F64) -> F64 { (1.0 + (cycles * tau).sin()) / 2.0 }

// The gap is mostly about the dragon's length, with spells in which it's hopeless.
pub fn Conditions.gap(self, edit rng: Rng, progress: F64) -> Gap {
  pinch = wave(@vans + progress * 2.0).powi(3) * 0.8 + rng.float() * 0.2
  (3480.0 - pinch * 400.0).to_int_clamped(2800, 3600) * centimetre
}

// Where the band has got to, from 0 at the tail end of its march to 1 at the head end.
fn Conditions.march(self, progress: F64) -> F64 { wave(@band + progress * 1.75) }

// The nearer the band is to the head, the faster the crew backs away from it.
pub fn Conditions.speed(self, edit rng: Rng, progress: F64) -> Speed {
  hurry = @march(progress) * 0.9 + rng.float() * 0.1
  (70.0 + hurry * 70.0).to_int_clamped(70, 140) * 10
}

// Carriers beside the band take longer to make themselves heard. Its players slip off to the pub
// one by one, so the din reaches fewer places as the day goes on.
pub fn Conditions.prompt_delays(self, edit rng: Rng, progress: F64) -> [Delay; crew_size] {
  claim every delay in result { reaction_time <= delay <= longest_prompt }

  band_place = 11.0 + @march(progress) * 21.0
  earshot = 7.5 - progress * 5.0

  var delays: [Delay; crew_size] = [1; crew_size]
  for place in 0..crew_size {
    din = (-((F64(place) - band_place) / earshot).powi(4)).exp()
    delay = F64(reaction_time) + rng.float() * 25.0 + din * 270.0
    delays[place] = delay.to_int_clamped(reaction_time, longest_prompt)
  }

  delays
}
