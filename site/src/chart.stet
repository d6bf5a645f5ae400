// The halftone itself, which is printed from a black plate and a red one.
import ./axes { Axes }
import ./crew { Bib }
import ./edition
import ./halftone { Dot, column_x, dot_radius, dots_path, margin, width }
import ./pointing { Pointing }
import ./projector
import ./shown
import ./sorting
import ./spotlight

pub view Chart() {
  <Pointing><Plates/></Pointing>
}

view Plates() {
  <svg class="plate" viewBox="0 0 {width} {sorting.layout.height()}" role="presentation">
    <Axes/>
    <g class="dots">
      for index, row in shown.rows key index {
        <DotRow index={index} squashes={row.dots}/>
      }
    </g>
  </svg>

  // The red ink has a plate of its own, so that moving the pointer doesn't repaint 8,000 dots.
  <svg class="plate red-plate" viewBox="0 0 {width} {sorting.layout.height()}" aria-hidden="true">
    if edition.accused.last() is some(bib) { <Accused bib={bib}/> }
    if spotlight.lit is some(dot) { <Highlight dot={dot}/> }
  </svg>
}

// The accused carrier's dot in every row, which slides along with that row.
view Accused(bib: Bib) {
  <g class="accused">
    for index, row in shown.rows key index {
      place = shown.attempts[index].place_of(bib)
      start = sorting.layout.starts[index]
      <circle
        cx={column_x(place)}
        r={dot_radius(row.dots[place]) + 0.6}
        style.translate="{start.x}px {start.y}px"
        style.transition-delay="{index * 2}ms"
      />
    }
  </g>
}

view Highlight(dot: Dot) {
  start = sorting.layout.starts[dot.index]
  centre = sorting.layout.centre(dot)
  squashes = shown.rows[dot.index].dots

  <rect class="ribbon" x={margin - 5.0} y={start.y - 6.0} width={width - margin + 5.0} height="12"/>
  <path d={dots_path(squashes)} transform="translate({start.x} {start.y})"/>
  <circle id="ring" cx={centre.x} cy={centre.y} r={dot_radius(squashes[dot.place]) + 4.0}/>
}

// Rows keep their order in the document and are moved by a style, so that they can slide.
view DotRow(index: Int, squashes: [Int]) {
  live start = sorting.layout.starts[index]

  <path
    d={dots_path(squashes)}
    class.peeled={projector.replaying == index}
    style.translate="{@start.x}px {@start.y}px"
    style.transition-delay="{index * 2}ms"
  />
}
