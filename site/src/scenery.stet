// The parts of the High Street that stand still, in centimetres from the rear van's bumper.
import random
import ./attempt { Attempt, centimetre }
import ./crew { Shouter }
import ./film { band_position }
import ./geometry { Point }

pub const shouter_spot = Point { x: -110.0, y: -240.0 }

const shops = [
  "POST OFFICE", "OSTEOPATH", "WOOL & BAIT", "ACCORDION REPAIRS", "THE GEORGE",
  "SCHOOL OF MOTORING", "HEARING AIDS",
]

const paints: [Literal; 5] = ["#3f7f93", "#c9793a", "#6d8f4e", "#9b4f66", "#5b6494"]

table hat_of(shouter: Shouter) -> Literal {
  :mayor        => "#c22a1c"
  :vicar        => "#ffffff"
  :brown_owl    => "#7a5233"
  :major        => "#6d7444"
  :lollipop_man => "#f2e23c"
}

pub view Scenery(attempt: Attempt) {
  <g class="scenery">
    <Road/>
    <Terraces/>
    <Furniture/>
    <Crowd/>
    <g transform="translate(-500 0)"><Van paint="#f7f3e6" name="EGGS" slogan="Do not nudge"/></g>
    <g id="front-van" transform="translate({attempt.gap / centimetre} 0)">
      <Van paint="#9cc7d6" name="GLASS" slogan="Nor this one"/>
    </g>
    if band_position(attempt) is some(position) { <Band x={position / centimetre}/> }
    <g transform="translate({shouter_spot.pair()}) rotate(115) scale(1.3)">
      <path class="brass" d="M -5 -16 L -18 -58 H 18 L 5 -16 Z"/>
      <Person coat="#3a3531" hat={hat_of(attempt.shouter)}/>
    </g>
  </g>
}

view Road() {
  <defs>
    <pattern
      id="tarmac"
      width="28"
      height="28"
      patternUnits="userSpaceOnUse"
      patternTransform="rotate(45)"
    >
      <circle cx="14" cy="14" r="4" fill="#b3aa95" stroke="none"/>
    </pattern>
    <pattern id="paving" width="110" height="110" patternUnits="userSpaceOnUse">
      <rect width="110" height="110" fill="#efe6cf" stroke="#d6cab0"/>
    </pattern>
    <pattern id="tiles" width="60" height="50" patternUnits="userSpaceOnUse">
      <path d="M 0 10 q 30 50 60 0" fill="none" stroke="#0003"/>
    </pattern>
  </defs>
  <rect x="-1200" y="-115" width="6000" height="755" fill="url(#tarmac)"/>
  <rect x="-1200" y="-620" width="6000" height="505" fill="url(#paving)"/>
  <rect x="-1200" y="580" width="6000" height="300" fill="url(#paving)"/>
  <path class="centre-line" d="M -1200 170 H 4800"/>
  <text class="road-word" x="-260" y="380">"SLOW"</text>
}

view Terraces() {
  for i, shop in shops key i {
    <g transform="translate({i * 740 - 800} 0)">
      for y in [-1720, 880] {
        <rect class="roof" class.slate={i % 2 == 0} y={y} width="740" height="1100"/>
        <rect class="roof-shade" y={y + 550} width="740" height="550"/>
        <rect y={y} width="740" height="1100" fill="url(#tiles)"/>
        <rect class="wood" x="60" y={y + 500} width="150" height="100"/>
      }
      <rect x="50" y="-620" width="640" height="100" fill={paints[i % paints.size]}/>
      <text class="shop" x="370" y="-568">{shop}</text>
    </g>
  }
}

// A pillar box, a bench, a manhole, two cones, and a cat who has seen it all before.
view Furniture() {
  <circle cx="-400" cy="-230" r="36" fill="#c22a1c"/>
  <circle cx="-400" cy="-230" r="20" fill="#e03a26"/>
  <path class="wood" d="M 2600 -440 h 260 v 75 h -260 Z m 0 25 h 260 m -260 25 h 260"/>
  <circle cx="420" cy="400" r="44" fill="#9a927f"/>
  <path d="M 395 380 h 50 m -58 20 h 66 m -58 20 h 50"/>
  for x in [2980, 3060] {
    <rect x={x - 24} y="-204" width="48" height="48" fill="#f08a1d"/>
    <circle cx={x} cy="-180" r="12" fill="white"/>
  }
  <g transform="translate(2700 -402)" fill="#e89a45">
    <path d="M -28 0 q -36 4 -26 40" fill="none" stroke-width="9"/>
    <ellipse rx="36" ry="21"/>
    <path d="M 26 -10 l 2 -20 l 14 12 a 18 18 0 0 1 0 36 l -14 12 l -2 -20 Z"/>
  </g>
}

view Crowd() {
  for i in 0..44 {
    <g transform={onlooker_transform(i)}>
      <Person coat={paints[i % paints.size]} hat={if i % 3 == 0 { "#e8d9ae" } else { "#5a4130" }}/>
    </g>
  }
}

fn onlooker_transform(number: Int) -> Text {
  var rng = random.new(number)
  "translate({number * 105 - 580 + rng.below(50)} {625 + rng.below(70)}) rotate({rng.between(-30, 30)})"
}

view Band(x: Int) {
  <g class="band">
    for i in 0..6 {
      <g transform="translate({x + i / 2 * 115 - 115} {445 + i % 2 * 80}) rotate(90)">
        <circle class="brass" cx="6" cy="-36" r={14 + i * 2}/>
        <circle cx="6" cy="-36" r={4 + i}/>
        <Person coat="#27406e" hat="white"/>
      </g>
    }
  </g>
}

// Facing up the screen.
view Person(coat: Literal, hat: Literal) {
  <ellipse rx="32" ry="17" fill={coat}/>
  <circle cy="-3" r="16" fill={hat}/>
}

view Van(paint: Literal, name: Str, slogan: Str) {
  <path d="M 390 -118 V 118" stroke-width="14"/>
  <rect x="300" y="-94" width="200" height="188" rx="42" fill={paint}/>
  <rect y="-102" width="340" height="204" rx="12" fill={paint}/>
  <path d="M 396 -72 L 436 -82 Q 456 0 436 82 L 396 72 Z" fill="#3d5560"/>
  <text class="van-name" x="170" y="-24">{name}</text>
  <text class="slogan" x="170" y="50">{slogan}</text>
}
