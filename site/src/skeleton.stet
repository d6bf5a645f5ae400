// What the dragon's cloth, head and tail are fixed to, in centimetres.
import ./attempt { Attempt, Time }
import ./buckle { Spot, pose }
import ./crew { Place, crew_size }
import ./geometry { Point }

pub const full_tail = 200

// The hoop that one carrier holds. `facing` has a length of 1, and points toward the head.
pub data Rib { spot: Spot, facing: Point }

pub data Skeleton { ribs: List<Rib>, head: Rib, tail: Rib, tail_length: Int }

// A facing that wasn't a number would spoil the SVG, and leave that part behind at the rear van.
// One that pointed at the tail would put the head on backward.
spec fn is_direction(facing: Point) -> Bool {
  facing.x > 0.0 and (facing.x * facing.x + facing.y * facing.y - 1.0).abs() <= 1e-9
}

pub fn Skeleton.new(attempt: Attempt, time: Time) -> Skeleton {
  spec carriers = pose(attempt, time)
  claim never panics
  claim result.ribs.map(rib => rib.spot) == carriers
  claim every rib in result.ribs { is_direction(rib.facing) }

  // The head and the tail stay on the end carriers, and turn with them.
  claim identical(result.tail, result.ribs[0])
    and identical(result.head, result.ribs[crew_size - 1])

  // The tail crumples to fit the room that the rear van leaves it, but never to nothing.
  claim 90 <= result.tail_length and result.tail_length == min(carriers[0].x, full_tail)

  spots = pose(attempt, time)
  var ribs = List<Rib>()
  for place, spot in spots { ribs.push(Rib { spot, facing: facing_at(spots, place) }) }
  Skeleton {
    head: ribs[crew_size - 1],
    tail: ribs[0],
    tail_length: min(spots[0].x, full_tail),
    ribs,
  }
}

// A rib faces along the line between carriers two places off, since nearer ones zigzag.
fn facing_at(spots: [Spot], place: Place) -> Point {
  proved require spots.size == crew_size
  proved require every i in 1..crew_size {
    1 <= spots[i].x - spots[i - 1].x <= 200 and (spots[i].y - spots[i - 1].y).abs() <= 200
  }

  claim is_direction(result)

  behind = spots[if place < 2 { place } else { place - 2 }]
  ahead = spots.get(place + 2) else spots[place]
  direction(ahead.x - behind.x, ahead.y - behind.y)
}

// It turns by less than the line does, since the body is stiff.
fn direction(along: Int, across: Int) -> Point {
  proved require 1 <= along <= 1000 and -1000 <= across <= 1000
  claim is_direction(result)

  (x, y) = (F64(along), F64(across) * 0.6)
  length = (x * x + y * y).sqrt()
  Point { x: x / length, y: y / length }
}
