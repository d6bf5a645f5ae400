import ./buckle { pose }
import ./day { Day }
import ./samples { cramped, late_at, reruns_of_1974, tidy }
import ./stall { Fruit, knocks }

test "each carrier complains of what happened to them" {
  expect [9, 10, 11, 12, 13, 14].map(place => mishap(late_at(10), place))
    == [:nudged, :late, :piled_on(10), :piled_on(10), :hit_pile_up, :nudged]
  expect [0, 1, 3, 4, 5].map(place => mishap(cramped(), place))
    == [:hit_van, :piled_on_van, :piled_on_van, :hit_pile_up, :nudged]
  expect mishap(Attempt { ..tidy(), delays: [300; 40] }, 5) == :deafened
}

test "nobody blames a van or a carrier that wasn't in their pile-up" (
  attempt: Attempt,
  place: Place,
) {
  squashes = attempt.squashes()
  match mishap(attempt, place) {
    :hit_van | :piled_on_van => {
      expect attempt.hits_van() and squashes[..place].all(is_flattened)
    }
    :piled_on(first) => {
      expect attempt.is_late(first) and squashes[first..place].all(is_flattened)
    }
    else => { expect not quote(attempt, place).is_blank() }
  }
}

// Neither is flattened. The tail dents the van in attempt 83, and the third carrier walks into a
// pile-up in attempt 14.
test "a carrier who crashed doesn't boast of stopping" {
  (index, place) = each((82, 0), (13, 2))
  attempt = Day(1974).attempts[index]
  expect attempt.hits_van() and attempt.squashes()[..place].all(is_flattened)
  expect not quote(attempt, place).contains("I stopped beautifully")
}

test "quotes give the real neighbours and figures" {
  expect accusations(late_at(10), 12, "Keith")
    .has("I was the filling in a sandwich of Lil and Norma.")
  expect collision_reports(late_at(10), 13).has("I was stopped by Mo. The message came later.")
  expect excuses(late_at(10), 10).has("It was 1.5 seconds. People have no patience nowadays.")
  expect grumbles(tidy(), 39).has("I was brushed by the dragon’s head. Brushed! At my age!")
  expect grumbles(tidy(), 0).has("It’s 10 centimetres today. Where does it end?")
}

test "a pile-up is blamed on the carrier who was late" {
  said = List.filled_by(40, number => quote(Attempt { ..late_at(10), number }, 12))
  blames = said.filter(words => words.contains("syllable"))
  expect not blames.is_empty()
    and blames.all(words => words.starts_with("It is one syllable, Keith."))
}

test "only those who end up in the fruit mention it" {
  expect quote(late_at(10), 10).contains("apples")
  expect grumbles(late_at(10), 30).has(quote(late_at(10), 30))
}

test "all day, a quote names just the fruit that its carrier ends up in, and that crate is upset" {
  set_time_limit(120s)
  var mentions = 0
  for attempt in Day(each(1974, 1975)).attempts {
    upset = knocks(attempt)
    for place, spot in pose(attempt, 100_000) {
      words = quote(attempt, place)
      for crate, fruit in Fruit.all {
        is_in_crate = spot.y < -125 and 200 + crate * 150 <= spot.x < 350 + crate * 150
        expect words.contains(fruit.name) == is_in_crate
        if is_in_crate {
          expect upset.has(fruit)
          mentions += 1
        }
      }
    }
  }

  expect mentions > 200
}

test "with elocution and no band, no quote blames the band or makes an excuse for Una" {
  for attempt in reruns_of_1974([:elocution, :pub_trip]) {
    for place, bib in attempt.line_up {
      words = quote(attempt, place)
      expect not band_complaints(attempt, place).any(line => words.starts_with(line))
      expect bib != 21 or not excuses(attempt, place).any(line => words.starts_with(line))
    }
  }
}

test "last year's dawdler makes excuses, and is blamed for the pile-up" {
  attempt = Day(1975).attempts[4]
  una = attempt.place_of(21)
  expect excuses(attempt, una).any(line => quote(attempt, una).starts_with(line))
  expect mishap(attempt, una + 1) == :piled_on(una)
}
