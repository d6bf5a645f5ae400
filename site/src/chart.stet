// The halftone itself.
import ./axes { Axes }
import ./edition
import ./halftone { dots_path, height, width }
import ./reader

pub view Chart() {
  <svg viewBox="0 0 {width} {height}" role="img" aria-label="The chart">
    <Axes/>
    <g class="dots">
      for index, row in edition.rows key index {
        <DotRow index={index} squashes={row.dots}/>
      }
    </g>
  </svg>
}

// Rows keep their order in the document and are moved by a style, so that they can slide.
view DotRow(index: Int, squashes: [Int]) {
  live start = reader.layout.starts[index]

  <path
    d={dots_path(squashes)}
    style.translate="{@start.x}px {@start.y}px"
    style.transition-delay="{index * 2}ms"
  />
}
