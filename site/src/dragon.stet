// The dragon as it's drawn from above, in centimetres. Each carrier wears their dot from the chart.
import ./attempt { Attempt, Time }
import ./geometry { Point, ease }
import ./halftone { dot_radius }
import ./skeleton { Rib, Skeleton, full_tail }
import ./stall { body_reach }

pub const dot_scale = 4.2
const half_width = F64(body_reach) - 6.0

fn end_of(rib: Rib, side: F64) -> Text {
  (rib.spot.point() + Point { x: -rib.facing.y, y: rib.facing.x } * (side * half_width)).pair()
}

fn transform_of(rib: Rib) -> Text {
  "translate({rib.spot.point().pair()}) rotate({rib.facing.degrees().round()})"
}

// As `growth` goes from 0 to 1, a line of dots fills out, and then sprouts a head and a tail.
pub view Dragon(attempt: Attempt, time: Time, growth: F64) {
  live girth = ease(growth, 0.0, 0.5)
  live ends = ease(growth, 0.35, 1.0)
  live skeleton = Skeleton(attempt, time)
  live carriers = attempt.at(time)

  <g class="dragon" opacity={if growth > 0.0 { 1 } else { 0 }}>
    for place, rib in @skeleton.ribs key place { <Feet rib={rib} size={@girth}/> }
    <Tail rib={@skeleton.tail} length={@skeleton.tail_length} size={@ends}/>
    for place in 1..@skeleton.ribs.size {
      (a, b) = (@skeleton.ribs[place - 1], @skeleton.ribs[place])
      <path
        class="pleat"
        class.shaded={place % 2 == 0}
        d="M {end_of(a, -@girth)} L {end_of(b, -@girth)} L {end_of(b, @girth)} L {end_of(a, @girth)} Z"
      />
    }
    <Head rib={@skeleton.head} size={@ends}/>
    <g class="carriers">
      for place, rib in @skeleton.ribs key place {
        <g transform={transform_of(rib)}>
          <path
            class="gold"
            transform="scale({@girth})"
            d="M 0 -84 L 9 -60 L 5 0 L 9 60 L 0 84 L -9 60 L -5 0 L -9 -60 Z"
          />
          <circle class="white" r="11"/>
          <circle class="dot" r={(dot_radius(@carriers[place].squash) * dot_scale).round_to(2)}/>
        </g>
      }
    </g>
  </g>
}

// The stride goes by distance, so feet stop when their owner does.
view Feet(rib: Rib, size: F64) {
  stride = (F64(rib.spot.x) / 11.0).sin() * 16.0

  <g class="ink" transform="{transform_of(rib)} scale({size})">
    <ellipse cx={28.0 + stride} cy="-69" rx="16" ry="8"/>
    <ellipse cx={28.0 - stride} cy="69" rx="16" ry="8"/>
  </g>
}

// The tail is drawn at its full length, and then crumpled to `length`.
view Tail(rib: Rib, length: Int, size: F64) {
  <g
    class="tail"
    transform="{transform_of(rib)} scale({min(F64(length) / F64(full_tail), size)} {size})"
  >
    <path class="pleat" d="M 0 -64 C -60 -64 -80 14 -146 -8 V 10 C -90 46 -60 64 0 64 Z"/>
    <path class="gold" d="M -200 0 Q -160 -14 -128 -46 Q -146 0 -128 46 Q -160 14 -200 0 Z"/>
  </g>
}

view Head(rib: Rib, size: F64) {
  <g class="head" transform="{transform_of(rib)} scale({size})">
    <path
      class="flame"
      d="M 170 -24 Q 220 -62 262 -40 Q 236 -34 230 -18 Q 270 -26 296 4 Q 256 2 236 20 Q 254 26 260 46 Q 210 54 170 24 Z"
    />
    for side in [-1, 1] {
      <g transform="scale(1 {side})">
        <path class="mane" d="M 90 -70 L 62 -126 L 48 -98 L 12 -128 L 14 -92 L -22 -96 L 10 -50 Z"/>
        <path class="pleat" d="M 8 1 C -4 -100 84 -106 112 -56 C 150 -46 196 -80 192 1"/>
        <path class="gold" d="M 52 -44 Q 10 -40 -44 -84 Q 4 -68 48 -70 Z"/>
        <circle class="white" cx="88" cy="-36" r="25"/>
        <circle class="ink" cx="78" cy="-40" r="9"/>
        <ellipse class="ink" cx="168" cy="-24" rx="6" ry="9"/>
        <path d="M 126 0 q 0 -16 6 -28 M 142 0 q 0 -12 4 -22"/>
      </g>
    }
  </g>
}
