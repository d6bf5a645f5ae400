// The fruit stall as it's drawn, and the fruit that rolls out of it.
import random
import ./attempt { Attempt, Time }
import ./geometry { Point }
import ./stall { Fruit, crate_width, knocks, stall_front, stall_start }

const crate_depth = 110
const rolling_time = 1400.0

pub view Stall(attempt: Attempt, time: Time) {
  live knocked_at = knocks(attempt)

  <g class="stall">
    <Awning/>
    for fruit in Fruit.all {
      since_knock = time - (@knocked_at.get(fruit) else time)
      <Crate fruit={fruit} spill={(F64(since_knock) / rolling_time).clamp(0.0, 1.0)}/>
    }
  </g>
}

view Awning() {
  length = Fruit.all.size * crate_width

  <g transform="translate({stall_start} {stall_front - crate_depth - 65})">
    <rect class="canvas" y="-65" width={length} height="130"/>
    <path class="stripes" d="M 25 0 H {length}"/>
    <rect class="canvas" x={length / 2 - 450} y="-42" width="900" height="84"/>
    <text x={length / 2}>"PLEASE DO NOT SQUEEZE THE FRUIT"</text>
  </g>
}

// `spill` runs from 0, while the crate stands, to 1, when its fruit has come to rest.
view Crate(fruit: Fruit, spill: F64) {
  rolled = 1.0 - (1.0 - spill).powi(3)
  tilt = rolled * (if Int(fruit) % 2 == 0 { 19.0 } else { -14.0 })

  <g
    class="crate"
    class.upset={spill > 0.0}
    transform="translate({fruit.crate_x() + crate_width / 2} {stall_front - crate_depth / 2})"
  >
    <rect
      x={-crate_width / 2}
      y={-crate_depth / 2}
      width={crate_width}
      height={crate_depth}
      transform="translate(0 {rolled * -60.0}) rotate({tilt})"
    />
    for piece in 0..12 {
      spot = packed(piece) + escape(fruit, piece) * rolled
      <circle cx={spot.x.round()} cy={spot.y.round()} r={fruit.radius} fill={fruit.color}/>
    }
  </g>
}

fn packed(piece: Int) -> Point {
  Point { x: F64(piece % 4) * 33.0 - 50.0, y: F64(piece / 4) * 32.0 - 32.0 }
}

// How far a piece rolls. Most go between the carriers' legs and into the road.
fn escape(fruit: Fruit, piece: Int) -> Point {
  var rng = random.stream(Int(fruit), piece)
  Point { x: rng.normal() * 130.0, y: rng.float() * 900.0 - 200.0 }
}
