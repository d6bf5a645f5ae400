// One moment of an attempt, seen from above. Its units are centimetres.
import ./attempt { Attempt, Time }
import ./dragon { Dragon }

pub view Street(attempt: Attempt, time: Time) {
  <svg id="street" viewBox="-600 -41 4600 2" role="img" aria-label="The dragon from above">
    <Dragon attempt={attempt} time={time}/>
  </svg>
}
