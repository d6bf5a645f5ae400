// The strip of newsprint that flies from the chart to the replay.
import page
import ./buckle { pose }
import ./camera { wide_shot }
import ./dragon { dot_scale }
import ./film { first_frame }
import ./geometry { Point }
import ./halftone { Dot, dot_radius }
import ./peel { Blot, Flight }
import ./ruler
import ./shown
import ./sorting

// Measures the chart and the street as they're drawn now.
pub fn plan_flight(index: Int) -> Flight? {
  (chart, street) = (try ruler.measure(), try page.rect("#street"))
  street_scale = street.width / wide_shot.width
  street_edge = Point { x: street.x, y: street.y + street.height / 2.0 }
  attempt = shown.attempts[index]

  var flight = Flight { from: [], to: [] }
  for place, spot in pose(attempt, first_frame(attempt)) {
    radius = dot_radius(shown.rows[index].dots[place])
    printed = chart.to_window(sorting.layout.centre(Dot { index, place }))
    filmed = (spot.point() - wide_shot.left_edge()) * street_scale
    flight.from.push(Blot { centre: printed, radius: radius * chart.scale() })
    flight.to.push(Blot { centre: street_edge + filmed, radius: radius * dot_scale * street_scale })
  }

  flight
}

pub view Strip(blots: [Blot], opacity: F64) {
  points = blots.map(blot => blot.centre.pair()).join(" ")

  <svg class="strip" opacity={opacity} aria-hidden="true">
    <polyline class="shadow" points={points}/>
    <polyline points={points}/>
    for place, blot in blots key place {
      <circle cx={blot.centre.x} cy={blot.centre.y} r={blot.radius}/>
    }
  </svg>
}
