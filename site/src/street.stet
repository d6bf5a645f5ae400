// One moment of an attempt, seen from above. Its units are centimetres.
import ./attempt { Attempt, Time }
import ./balloon { Placing, half_width, keep_readable, type_size }
import ./buckle { pose }
import ./camera { Shot }
import ./crew { first_name_of }
import ./dragon { Dragon }
import ./edition
import ./film { messenger }
import ./greengrocer { Stall }
import ./scenery { Scenery, shouter_spot }

pub view Street(attempt: Attempt, time: Time, shot: Shot, frame_width: F64, growth: F64) {
  <svg id="street" viewBox={shot.view_box()} role="img" aria-label="The dragon from above">
    <Scenery attempt={attempt}/>
    <Stall attempt={attempt} time={time}/>
    if attempt.is_in_van(time) {
      <path
        class="crunch"
        d="M 0 -92 l 14 52 l 50 -28 l -26 50 l 48 20 l -50 18 l 24 52 l -46 -30 l -16 50 l -14 -52 l -50 26 l 26 -48 l -46 -20 l 50 -16 l -24 -52 l 46 30 Z"
      />
    }
    <Dragon attempt={attempt} time={time} growth={growth}/>
    if growth == 1.0 {
      <Voices attempt={attempt} time={time} shot={shot} frame_width={frame_width}/>
    }
  </svg>
}

view Voices(attempt: Attempt, time: Time, shot: Shot, frame_width: F64) {
  if edition.accused.last() is some(bib) {
    <Balloon
      placing={Placing { speaker: pose(attempt, time)[attempt.place_of(bib)].point() }}
      side={-1}
      words={first_name_of(bib)}
    />
  }

  since_shout = time - attempt.shouted_at()

  if since_shout < 2500 {
    words = if since_shout < 0 { "Back a bit…" } else { attempt.shouter.cry }
    <Balloon
      placing={keep_readable(shouter_spot, words, shot, frame_width)}
      side={-1}
      words={words}
    />
  }
  if messenger(attempt, time) is some(place) {
    is_dawdling = attempt.is_late(place) and time < attempt.heard_at(place + 1) - 200
    <Balloon
      placing={Placing { speaker: pose(attempt, time)[place].point() }}
      side={1}
      words={if is_dawdling { "Um…" } else { "Stop!" }}
    />
  }
}

// `side` is -1 for above the speaker and 1 for below, where a carrier's balloon won't hide the
// fruit.
view Balloon(placing: Placing, side: Int, words: Str) {
  (left, right) = (placing.shift - half_width(words), placing.shift + half_width(words))
  spout = max(-12.0, left + 40.0)

  <g class="balloon" transform="translate({placing.speaker.pair()}) scale({placing.zoom})">
    <path
      transform="scale(1 {side})"
      d="M 0 50 L {spout} 120 H {left} V 220 H {right} V 120 H {spout + 42.0} Z"
    />
    <text
      x={placing.shift}
      y={side * 170 + 22}
      font-size={type_size}
      textLength={right - left - 60.0}
      lengthAdjust="spacingAndGlyphs"
    >
      {words}
    </text>
  </g>
}
