import ./damage { damage_report }
import ./film { band_position }
import ./models { dawdler_of }
import ./motions { Motion }
import ./samples { choice_of, reruns_of_1974 }

// Does what each motion says, one after another, to a list of carriers.
fn model(real: Attempt, dawdler: Bib, motions: [Motion]) -> Attempt {
  var attempt = real
  var carriers = List.filled_by(40, place => (real.line_up[place], real.delays[place]))
  for motion in motions {
    for edit carrier in carriers {
      was_late = real.delays[real.place_of(carrier.0)] >= 900
      if motion == :elocution and carrier.0 == dawdler { carrier.1 = 80 }
      if motion == :tea and carrier.0 != dawdler and was_late { carrier.1 = 80 }
      if motion == :pub_trip and not was_late and carrier.1 > 80 { carrier.1 = 80 }
    }

    if motion == :front { carriers.sort_by(carrier => carrier.0 == dawdler) }
    if motion == :speed_limit and attempt.speed > 900 { attempt.speed = 900 }
    if motion == :vans { attempt.gap = min(attempt.gap + 2_000_000, 36_000_000) }
  }

  for place, carrier in carriers { (attempt.line_up[place], attempt.delays[place]) = carrier }
  attempt
}

test "a rerun is what its motions say, in whatever order they're applied" (
  year: Int,
  picks: List<Motion>,
) {
  var motions = List<Motion>()
  for motion in picks {
    if not motions.has(motion) { motions.push(motion) }
  }

  attempts = Day(year).attempts
  dawdler = dawdler_of(attempts)
  for real in attempts[..20] {
    for count in 0..=motions.size {
      expect rerun(real, dawdler, choice_of(motions[..count]))
        == model(real, dawdler, motions[..count])
    }
  }
}

test "with elocution and no band, attempt 1 flattens nobody, and no replay has the band" {
  reruns = reruns_of_1974([:elocution, :pub_trip])
  report = damage_report(reruns[0])
  expect report.stop_took == "3.0 seconds" and report.flattened == "0 carriers"
  expect reruns.all(attempt => band_position(attempt) is none)
}

test "with a speed limit and the vans moved, the van is mostly spared" {
  reports = reruns_of_1974([:speed_limit, :vans]).map(attempt => damage_report(attempt).van.word)
  expect ["Dented", "Tickled", "Spared"].map(word => reports.count(report => report == word))
    == [47, 33, 120]
}
