// One attempt to park the dragon. Its dots, its quotes and its replay are all read from `at`.
//
// Everybody backs toward the rear van at the same speed. The shout reaches the tail first, and each
// carrier stops on hearing it, and tells the next after a delay. Meanwhile the next keeps coming.
//
// Times are in milliseconds and speeds in millimetres a second. That puts lengths in micrometres,
// with nothing rounded. Positions are measured along the kerb from the rear van's bumper.
import ./crew { Bib, Place, Shouter, crew_size }

pub const centimetre = 10_000
pub const metre = 100 * centimetre

// Neighbours set out `spacing` apart, and can't be pressed closer than `tightest`.
pub const spacing = 80 * centimetre
pub const tightest = 30 * centimetre
pub const slack = spacing - tightest

pub const dragon_length = 34 * metre

// How far the head sticks out in front of its carrier, without its flame and with it.
const nose_length = 190 * centimetre
const flame_length = 300 * centimetre

// The dragon starts `run_up` away from the rear van, and its crumpled tail takes up `tail_room`.
const run_up = 5 * metre
pub const tail_room = 90 * centimetre

// Passing the message on takes up to `longest_prompt`, or else at least `shortest_late`.
pub const longest_prompt = 350
pub const shortest_late = 900

// On a real day nobody is quicker than this, which the flame relies on to clear the front van.
pub const reaction_time = 55

pub type Delay = Int where 1 <= it <= longest_prompt or shortest_late <= it <= 2000
pub type Speed = Int where 700 <= it <= 1400
pub type Gap = Int where 28 * metre <= it <= 36 * metre
pub type Time = Int where 0 <= it <= 100_000

pub data Attempt {
  key number: Int,
  shouter: Shouter,
  gap: Gap,
  speed: Speed,
  // Who stands in each place, and how long they take to pass the message on.
  line_up: [Bib; crew_size],
  delays: [Delay; crew_size],
}

// `squash` is how far the next carrier has tried to walk into this one's space. The front carrier
// gets the same from the dragon's head, which swings on a little.
pub data Carrier { position: Int, squash: Int }

// A carrier is flattened when there's no slack left, so that the next one piles up too.
pub fn is_flattened(squash: Int) -> Bool { squash > slack }

pub fn Attempt.place_of(self, bib: Bib) -> Place {
  claim @line_up[result] == bib

  @line_up.find(bib) else panic("every bib is in the line-up")
}

pub fn Attempt.is_late(self, place: Place) -> Bool { @delays[place] >= shortest_late }

pub fn Attempt.has_latecomer(self, bib: Bib) -> Bool {
  claim result == any place in 0..crew_size { @line_up[place] == bib and @is_late(place) }

  for place, wearer in @line_up {
    if wearer == bib and @is_late(place) { return true }
  }

  false
}

// Only the band holds a prompt carrier up for this long.
pub fn Attempt.is_deafened(self, place: Place) -> Bool { 180 <= @delays[place] <= longest_prompt }

// The shouter watches the nose clear the front van. In a short gap, that's too late for the tail.
pub fn Attempt.shouted_at(self) -> Int {
  claim 0 <= result <= 20_000

  (run_up + dragon_length - @gap) / @speed + @shouter.dither
}

// When the shout has been passed on `count` times, which is when the carrier in that place hears
// it.
pub fn Attempt.heard_at(self, count: Int) -> Time {
  require 0 <= count <= crew_size

  @shouted_at() + @delays[..count].sum()
}

pub fn Attempt.duration(self) -> Time { @heard_at(crew_size) }

// Where a carrier would be after walking for this long with nothing in the way.
fn Attempt.unhindered(self, place: Place, time: Time) -> Int {
  tail_room + run_up + place * spacing - @speed * time
}

// Every carrier at one moment, from the tail to the head.
pub fn Attempt.at(self, time: Time) -> List<Carrier> {
  claim result.size == crew_size

  // The tail walks until the shout or the van stops it.
  claim result[0].position == max(@unhindered(0, min(time, @shouted_at())), tail_room)

  // Nobody goes through the van or through a neighbour, and the dragon is never stretched.
  claim every carrier in result { carrier.position >= tail_room and carrier.squash >= 0 }
  claim every i in 1..crew_size {
    tightest <= result[i].position - result[i - 1].position <= spacing
  }

  // A carrier's squash is the room that they've lost, until there's no more to lose.
  claim every i in 1..crew_size {
    result[i].position - result[i - 1].position == spacing - min(result[i - 1].squash, slack)
  }

  // It's what the next carrier would have walked, unhindered, before being told to stop.
  claim every place, carrier in result {
    carrier.squash == carrier.position - @unhindered(place, min(time, @heard_at(place + 1)))
  }

  var carriers = List<Carrier>(), obstacle = tail_room, heard = @shouted_at()
  for place, delay in @delays {
    // Keeping a running total saves adding up the delays again for each carrier.
    invariant heard == @heard_at(place)

    position = max(@unhindered(place, min(time, heard)), obstacle)
    heard += delay
    carriers.push(Carrier { position, squash: position - @unhindered(place, min(time, heard)) })
    obstacle = position + tightest
  }

  carriers
}

// How hard each carrier has been squashed by the end. This is the attempt's row of the chart.
pub fn Attempt.squashes(self) -> List<Int> { @at(@duration()).map(carrier => carrier.squash) }

pub fn Attempt.is_in_van(self, time: Time) -> Bool { @at(time)[0].position == tail_room }
pub fn Attempt.hits_van(self) -> Bool { @is_in_van(@duration()) }

// The van or a neighbour stopped this carrier short of where the shout would have.
pub spec fn Attempt.crashes(self, place: Place) -> Bool {
  @at(@duration())[place].position > @unhindered(place, @heard_at(place))
}

// By the end, each carrier has had their own delay's worth, and whatever the last had no room for.
pub proof fn squash_carries_over(attempt: Attempt, place: Place) {
  require place > 0
  claim attempt.squashes()[place]
    == attempt.speed * attempt.delays[place] + max(attempt.squashes()[place - 1] - slack, 0)

  prove attempt.heard_at(place + 1) == attempt.heard_at(place) + attempt.delays[place]
}

// However long a replay runs on, it's left with the dots that the chart printed.
pub proof fn replay_ends_on_the_dots(attempt: Attempt, time: Time, place: Place) {
  require time >= attempt.duration()
  claim attempt.at(time)[place].squash == attempt.squashes()[place]
  claim attempt.at(time)[place].position == attempt.at(attempt.duration())[place].position

  prove attempt.shouted_at() <= attempt.heard_at(place + 1) <= attempt.duration()

  if place > 0 { replay_ends_on_the_dots(attempt, time, place - 1) }
}

// "The dragon went in every time," says the story: its nose ends up behind the front van.
pub proof fn dragon_goes_in(attempt: Attempt) {
  claim attempt.at(attempt.duration())[crew_size - 1].position + nose_length < attempt.gap

  walks_until_the_shout(attempt, attempt.duration(), crew_size - 1)
}

// The shouter only waits for the nose. The flame gets in while the shout is being passed on.
pub proof fn flame_goes_in(attempt: Attempt) {
  require every delay in attempt.delays { delay >= reaction_time }
  claim attempt.at(attempt.duration())[crew_size - 1].position + flame_length < attempt.gap

  walks_until_told(attempt, crew_size - 1)
}

proof fn walks_until_told(attempt: Attempt, place: Place) {
  require every delay in attempt.delays { delay >= reaction_time }
  claim attempt.heard_at(place) >= attempt.shouted_at() + place * reaction_time
  claim attempt.at(attempt.duration())[place].position <= max(
    attempt.unhindered(place, attempt.shouted_at() + place * reaction_time),
    tail_room + place * tightest,
  )

  if place > 0 { walks_until_told(attempt, place - 1) }
}

// Until the nose is behind the front van, nobody in the front half is squashed, so none of them can
// buckle into it.
pub proof fn front_goes_in_unsquashed(attempt: Attempt, time: Time, place: Place) {
  require attempt.at(time)[crew_size - 1].position + nose_length >= attempt.gap + centimetre
  require place >= crew_size / 2
  claim attempt.at(time)[place].squash == 0

  walks_until_the_shout(attempt, time, crew_size - 1)
  walks_until_the_shout(attempt, time, place)
}

// Only a pile-up that reaches right back to the rear van can stop a carrier before the shout.
proof fn walks_until_the_shout(attempt: Attempt, time: Time, place: Place) {
  claim attempt.at(time)[place].position <= max(
    attempt.unhindered(place, min(time, attempt.shouted_at() + place)),
    tail_room + place * tightest,
  )

  if place > 0 { walks_until_the_shout(attempt, time, place - 1) }
}
