// One moment of an attempt, seen from above. Its units are centimetres.
import ./attempt { Attempt, Time }
import ./dragon { Dragon }
import ./greengrocer { Stall }
import ./scenery { Scenery }

pub view Street(attempt: Attempt, time: Time) {
  <svg id="street" viewBox="-600 -41 4600 2" role="img" aria-label="The dragon from above">
    <Scenery attempt={attempt}/>
    <Stall attempt={attempt} time={time}/>
    <Dragon attempt={attempt} time={time}/>
  </svg>
}
