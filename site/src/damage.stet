// The harm that was done, by one attempt or by a whole day of them.
import ./attempt { Attempt, centimetre, is_flattened }
import ./crew { name_of }
import ./skeleton { Skeleton, full_tail }
import ./stall { knocks }

pub fn flattenings(attempts: [Attempt]) -> Int {
  attempts.sum(attempt => attempt.squashes().count(is_flattened))
}

pub fn dents(attempts: [Attempt]) -> Int { attempts.count(attempt => attempt.hits_van()) }

pub table Verdict | word: Str {
  spared          | "Spared"
  tickled         | "Tickled"
  dented          | "Dented"
}

// The figures under the replay, as they're printed.
pub data DamageReport {
  stop_took: Text,
  flattened: Text,
  worst_off: Text,
  fruit_upset: Text,
  van: Verdict,
}

pub fn damage_report(attempt: Attempt) -> DamageReport {
  claim never panics

  // What's said of the van is what the replay shows, once the dragon has stopped.
  spec tail = Skeleton(attempt, attempt.duration()).tail_length
  claim (result.van.word == "Spared") == (tail == full_tail)
  claim (result.van.word == "Tickled") == (tail < full_tail and not attempt.hits_van())
  claim (result.van.word == "Dented") == attempt.hits_van()

  squashes = attempt.squashes()
  worst = squashes.max() else panic("the crew isn't empty")
  victim = attempt.line_up[squashes.find(worst) else panic("somebody had the worst of it")]
  seconds = F64(attempt.duration() - attempt.shouted_at()) / 1000.0
  DamageReport {
    stop_took: "{seconds.to_fixed(1)} seconds",
    flattened: squashes.count(is_flattened).with_noun("carrier", "carriers"),
    worst_off: "{name_of(victim)}, {worst / centimetre} cm",
    fruit_upset: knocks(attempt).size.with_noun("crate", "crates"),
    van: verdict_on_van(attempt),
  }
}

fn verdict_on_van(attempt: Attempt) -> Verdict {
  if attempt.hits_van() { return :dented }
  room = attempt.at(attempt.duration())[0].position
  if room < full_tail * centimetre { :tickled } else { :spared }
}
