// What each carrier told the paper. The names, figures and fruit all come from the attempt.
import random
import ./attempt { Attempt, centimetre, is_flattened, squash_carries_over }
import ./crew { Place, crew_size, first_name_of }
import ./stall { landing }

type Mishap =
  | nudged
  | deafened
  | late
  | hit_van
  | hit_pile_up
  | piled_on_van
  | piled_on(latecomer: Place)

spec fn is_pile_up(attempt: Attempt, first: Int, last: Int) -> Bool {
  every place, squash in attempt.squashes() {
    if first <= place <= last { is_flattened(squash) }
  }
}

fn mishap(attempt: Attempt, place: Place) -> Mishap {
  // Only the late make excuses. Of the rest, whoever dents the van owns up.
  claim (result is :late) == attempt.is_late(place)
  claim result is :late or (result is :hit_van) == (place == 0 and attempt.hits_van())

  // The others complain of a crash just if they had one, and of being piled on just if flattened.
  claim result is :late | :hit_van or (result is :nudged | :deafened) != attempt.crashes(place)
  claim result is :late | :hit_van
    or (result is :piled_on(_) | :piled_on_van) == is_flattened(attempt.squashes()[place])

  // Nobody blames a carrier or a van that didn't start their own pile-up, or a distant band.
  claim if result is :piled_on(latecomer) {
    latecomer < place and attempt.is_late(latecomer) and is_pile_up(attempt, latecomer, place)
  }

  claim if result is :piled_on_van { attempt.hits_van() and is_pile_up(attempt, 0, place) }
  claim if result is :deafened { attempt.is_deafened(place) }

  squashes = attempt.squashes()
  if attempt.is_late(place) { return :late }
  if place == 0 and attempt.hits_van() { return :hit_van }
  if not is_flattened(squashes[place]) {
    if place > 0 and is_flattened(squashes[place - 1]) { return :hit_pile_up }
    return if attempt.is_deafened(place) { :deafened } else { :nudged }
  }

  // Nobody is flattened without a cause, so the pile-up leads back to a latecomer or to the van.
  for earlier in reverse 0..place {
    invariant is_pile_up(attempt, earlier, place) and not attempt.is_late(earlier)

    proof squash_carries_over(attempt, earlier + 1)

    if attempt.is_late(earlier) { return :piled_on(earlier) }
  }

  :piled_on_van
}

pub fn quote(attempt: Attempt, place: Place) -> Text {
  claim never panics

  lines = match mishap(attempt, place) {
    :nudged => grumbles(attempt, place)
    :deafened => band_complaints(attempt, place)
    :late => excuses(attempt, place)
    :hit_van => bumper_reports(attempt)
    :hit_pile_up => collision_reports(attempt, place)
    :piled_on_van => van_complaints(attempt, place)
    :piled_on(latecomer) => accusations(attempt, place, neighbour(attempt, latecomer))
  }

  // The choice is seeded by the dot, so a carrier sticks to their story.
  var rng = random.stream(attempt.number, place)
  line = lines[rng.below(lines.size)]
  fruit = landing(attempt, place) else return line
  endings = fruit_remarks(fruit.name)
  "{line} {endings[rng.below(endings.size)]}"
}

fn neighbour(attempt: Attempt, place: Int) -> Text {
  if place < 0 { return "the tail" }
  if place >= crew_size { return "the dragon’s head" }
  first_name_of(attempt.line_up[place])
}

fn grumbles(attempt: Attempt, place: Place) -> List<Text> {
  next = neighbour(attempt, place + 1)
  lost = attempt.squashes()[place] / centimetre
  [
    "That was {lost} centimetres of my personal space, and I want them back.",
    "I was brushed by {next}. Brushed! At my age!",
    "No, I wasn’t hurt. That is hardly the point.",
    "I only came out for a loaf.",
    "I stopped beautifully, and did {attempt.shouter.in_passing} say a word?",
    "I could feel {next} breathing. I shall be writing to somebody.",
    "It’s {lost} centimetres today. Where does it end?",
    "These are suede, and {next} knew that.",
    "Attempt {attempt.number}, and still no sign of the sandwiches we were promised.",
    "It smells of wallpaper paste in here, and now so do I.",
  ]
}

fn band_complaints(attempt: Attempt, place: Place) -> List<Text> {
  next = neighbour(attempt, place + 1)
  [
    "You try saying ‘stop’ to {next} with a euphonium in your ear.",
    "I did shout. It came out as ‘Colonel Bogey’.",
    "I had a trombone on one side and {next} on the other. I preferred the trombone.",
    "Who books a silver band for a parking manoeuvre?",
    "I had to wait for a gap in the cymbals, and by then I was wearing {next}.",
    "PARDON? NO, IT WAS THE BAND.",
  ]
}

// The dawdler's excuses are the same as anybody's, so they're no short cut to the answer.
fn excuses(attempt: Attempt, place: Place) -> List<Text> {
  next = neighbour(attempt, place + 1)
  seconds = (F64(attempt.delays[place]) / 1000.0).to_fixed(1)
  [
    "I was just about to mention it when {next} arrived.",
    "I had a toffee in. You can’t rush a toffee.",
    "It was {seconds} seconds. People have no patience nowadays.",
    "I thought they said ‘shop’.",
    "I like to stop properly first, and discuss it afterwards.",
    "I don’t repeat everything I hear from {attempt.shouter.in_passing}.",
  ]
}

fn bumper_reports(attempt: Attempt) -> List<Text> {
  [
    "‘Back a bit,’ says {attempt.shouter.in_passing}. There was no more bit.",
    "You can read the van’s number plate off my trousers.",
    "I found the van. You’re welcome.",
  ]
}

fn collision_reports(attempt: Attempt, place: Place) -> List<Text> {
  last = neighbour(attempt, place - 1)
  [
    "I was stopped by {last}. The message came later.",
    "Nobody told me there was a heap.",
    "I reversed into something soft, and it turned out to be {last}.",
    "‘Stop,’ says {last}. From underneath me.",
  ]
}

fn van_complaints(attempt: Attempt, place: Place) -> List<Text> {
  (last, next) = (neighbour(attempt, place - 1), neighbour(attempt, place + 1))
  [
    "I had {place.with_noun("person", "people")} between me and that van, and I still felt it.",
    "Did anybody measure the gap? Did anybody measure the dragon?",
    "The van stopped {neighbour(attempt, 0)}. Nothing stopped {next}.",
    "We were in the bumper and {attempt.shouter.in_passing} was still waving us on.",
    "I have been closer to {last} than I have to my own family.",
  ]
}

fn accusations(attempt: Attempt, place: Place, latecomer: Str) -> List<Text> {
  (last, next) = (neighbour(attempt, place - 1), neighbour(attempt, place + 1))
  [
    "It is one syllable, {latecomer}. One.",
    "I was the filling in a sandwich of {last} and {next}.",
    "The first I heard of stopping was the back of my head meeting {last}.",
    "I’ve had Christmas cards arrive quicker than that message.",
    "I came in a medium and I’m going home in an envelope.",
    "I name no names. Ask {latecomer} why I name no names.",
  ]
}

fn fruit_remarks(fruit: Str) -> List<Text> {
  [
    "And I am not paying for those {fruit}.",
    "I’m still finding {fruit}.",
    "I don’t even like {fruit}.",
    "The {fruit} broke my fall.",
  ]
}
