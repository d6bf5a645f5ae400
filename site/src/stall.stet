// The fruit stall along the pavement, and which of its crates the dragon knocks over.
import ./attempt { Attempt, Time }
import ./buckle { Spot, pose }
import ./crew { Place }

// There's one crate of each, in this order from the rear van.
pub table Fruit | color: Literal | radius: F64 {
  melons        | "#5f9a46"      | 19.0
  oranges       | "#f08a1d"      | 14.0
  plums         | "#74407f"      | 11.0
  lemons        | "#f2d23c"      | 12.0
  apples        | "#8fbb43"      | 13.0
  cherries      | "#a3182f"      | 9.0
  peaches       | "#f5a271"      | 13.0
  limes         | "#58a84a"      | 11.0
  grapefruit    | "#f4c245"      | 17.0
  figs          | "#5d3f66"      | 11.0
  tomatoes      | "#e2402a"      | 12.0
  pears         | "#bcc455"      | 13.0
  coconuts      | "#7a5233"      | 17.0
  apricots      | "#f6a93b"      | 11.0
}

pub const stall_start = 200
pub const stall_front = -195
pub const crate_width = 150

// How far the body sticks out on each side of its carrier.
pub const body_reach = 70

pub fn Fruit.crate_x(self) -> Int { stall_start + Int(self) * crate_width }

// The crate that a carrier at this spot has been pushed into.
pub fn fruit_at(spot: Spot) -> Fruit? {
  claim every fruit: Fruit {
    (result == fruit)
      == (spot.y - body_reach < stall_front
        and fruit.crate_x() <= spot.x < fruit.crate_x() + crate_width)
  }

  if spot.y >= stall_front + body_reach or spot.x < stall_start { return none }
  Fruit.all.get((spot.x - stall_start) / crate_width)
}

// The fruit that a carrier ends up in, which their quote names.
pub fn landing(attempt: Attempt, place: Place) -> Fruit? {
  claim never panics

  fruit_at(pose(attempt, attempt.duration())[place])
}

// When each crate is first hit, earliest first.
pub fn knocks(attempt: Attempt) -> Map<Fruit, Time> {
  claim never panics

  // No crate goes over unless somebody is in it at that moment.
  claim every fruit, time in result {
    time <= attempt.duration() and any spot in pose(attempt, time) { fruit_at(spot) == fruit }
  }

  // Whatever fruit a carrier can complain of has gone over.
  claim every place: Place {
    if landing(attempt, place) is some(fruit) { result.has(fruit) }
  }

  var found = Map<Fruit, Time>()
  for step in 0..=attempt.duration().ceil_div(40) {
    time = min(step * 40, attempt.duration())
    for spot in pose(attempt, time) {
      if fruit_at(spot) is some(fruit) and not found.has(fruit) { found[fruit] = time }
    }
  }

  found
}
