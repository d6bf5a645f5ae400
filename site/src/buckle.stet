// The dragon from above. An attempt says how far along the kerb each carrier is, and this adds how
// far they've been pushed sideways.
import ./attempt { Attempt, Carrier, Gap, Time, centimetre, slack, spacing }
import ./crew { Place, crew_size }
import ./geometry { Point, ease }

// In centimetres. `x` is from the rear van's bumper, and `y` is from the middle of the parking bay,
// with the road on the positive side and the fruit stall on the negative.
pub data Spot { x: Int, y: Int }

pub fn Spot.point(self) -> Point { Point { x: F64(@x), y: F64(@y) } }

// The length of the cloth between two carriers.
const cloth = 115

const lane_offset = 290.0
const widest_bulge = 200.0
const street_reach = 1000

spec fn are_joined(a: Spot, b: Spot) -> Bool {
  (b.x - a.x) * (b.x - a.x) + (b.y - a.y) * (b.y - a.y) <= cloth * cloth
}

// Where every carrier is at one moment, from the tail to the head.
pub fn pose(attempt: Attempt, time: Time) -> List<Spot> {
  claim never panics
  claim result.size == crew_size
  claim every place, spot in result { spot.x == attempt.at(time)[place].position / centimetre }
  claim every spot in result { spot.y.abs() <= street_reach }

  // The dragon never comes apart.
  claim every i in 1..crew_size { are_joined(result[i - 1], result[i]) }

  carriers = attempt.at(time)
  var spots = List<Spot>()
  for place, carrier in carriers {
    wanted = Spot { x: carrier.position / centimetre, y: sideways(carriers, place, attempt.gap) }
    spots.push(if place == 0 { wanted } else { tether(spots[place - 1], wanted) })
  }

  spots
}

// Lets a carrier go sideways only as far as the cloth reaches.
fn tether(anchor: Spot, wanted: Spot) -> Spot {
  proved require 0 <= wanted.x - anchor.x <= cloth
  proved require anchor.y.abs() <= street_reach and wanted.y.abs() <= street_reach
  claim never panics
  claim result.x == wanted.x and are_joined(anchor, result) and result.y.abs() <= street_reach

  along = wanted.x - anchor.x
  reach = (cloth * cloth - along * along).isqrt()
  Spot { x: wanted.x, y: anchor.y + (wanted.y - anchor.y).clamp(-reach, reach) }
}

// The route swings in from the road behind the front van, and there's only room to bulge after it.
fn sideways(carriers: [Carrier], place: Place, gap: Gap) -> Int {
  past_van = F64(carriers[place].position - gap) / F64(centimetre)
  in_road = ease(past_van, -680.0, -20.0)
  route = in_road * lane_offset - (1.0 - in_road) * bulge(carriers, place)
  (route + fold(carriers[place], place)).to_int_clamped(-street_reach, street_reach)
}

// Carriers who have lost room step out to alternate sides, like the pleats of an accordion.
fn fold(carrier: Carrier, place: Int) -> F64 {
  depth = 38.0 * F64(min(carrier.squash, slack)) / F64(slack)
  if place % 2 == 0 { -depth } else { depth }
}

// What the pleats can't take up bends a whole stretch of the body toward the stall.
fn bulge(carriers: [Carrier], place: Place) -> F64 {
  var push = 0.0
  for other in max(place - 3, 0)..min(place + 4, carriers.size) {
    overflow = F64(max(carriers[other].squash, slack) - slack) / F64(spacing)
    push += overflow * F64(4 - (other - place).abs()) / 3.0
  }

  // The very end stays put, since it's wedged against the van.
  ease(F64(place), -0.5, 3.0) * widest_bulge * push / (push + 1.0)
}
