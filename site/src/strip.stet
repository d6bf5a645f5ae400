// The strip of newsprint that flies from the chart to the replay.
import page
import ./buckle { pose }
import ./camera { wide_shot }
import ./dragon { dot_scale }
import ./film { first_frame }
import ./geometry { Point }
import ./halftone { Dot, dot_radius }
import ./peel { Blot, Flight }
import ./reader

// Measures the chart and the street as they're drawn now.
pub fn plan_flight(index: Int) -> Flight? {
  (chart, street) = (try page.rect("#chart"), try page.rect("#street"))
  (chart_scale, street_scale) = (chart.width / halftone.width, street.width / wide_shot.width)
  chart_corner = Point { x: chart.x, y: chart.y }
  street_edge = Point { x: street.x, y: street.y + street.height / 2.0 }
  attempt = reader.attempts[index]

  var flight = Flight { from: [], to: [] }
  for place, spot in pose(attempt, first_frame(attempt)) {
    radius = dot_radius(reader.rows[index].dots[place])
    printed = reader.layout.centre(Dot { index, place }) * chart_scale
    filmed = (spot.point() - wide_shot.left_edge()) * street_scale
    flight.from.push(Blot { centre: chart_corner + printed, radius: radius * chart_scale })
    flight.to.push(Blot { centre: street_edge + filmed, radius: radius * dot_scale * street_scale })
  }

  flight
}

pub view Strip(blots: [Blot], opacity: F64) {
  points = blots.map(blot => blot.centre.pair()).join(" ")

  <svg class="strip" opacity={opacity} aria-hidden="true">
    <polyline class="shadow" points={points}/>
    <polyline points={points}/>
    for place, blot in blots key place {
      <circle cx={blot.centre.x} cy={blot.centre.y} r={blot.radius}/>
    }
  </svg>
}
