// The words and numbers round the edge of the chart.
import ./attempt { Attempt }
import ./halftone { Block, column_x, margin, width }
import ./shown
import ./sorting

const marked_ranks = [0, 24, 49, 74, 99, 124, 149, 174, 199]

pub view Axes() {
  <g class="axes">
    if sorting.order == :shouter {
      for block in sorting.layout.blocks {
        <LineUp block={block} attempt={shown.attempts[block.first]}/>
      }
    } else {
      <Scale/>
    }
  </g>
}

view Scale() {
  lettering = sorting.lettering
  (size, top_line) = (lettering.enlarge(13.0), lettering.axis_height() / 2.0 - 2.5)

  <text x={margin} y={top_line} font-size={size}>"TAIL"</text>
  <text class="note" x={(margin + width) / 2.0} y={top_line} font-size={lettering.enlarge(14.0)}>
    "the shout travels this way →"
  </text>
  <text class="at-end" x={width - 6.0} y={top_line} font-size={size}>"HEAD"</text>
  for rank in marked_ranks {
    index = sorting.layout.ranking[rank]
    reading = sorting.order.reading(shown.attempts[index])
    <text
      class="reading at-end"
      x={margin - 5.0}
      y={sorting.layout.starts[index].y}
      font-size={size}
    >
      if lettering.is_staggered and reading.cut(' ') is (first, some(second)) {
        "{first} "
        <tspan x={margin - 5.0} dy={size}>{second}</tspan>
      } else {
        {reading}
      }
    </text>
  }
}

// All of a shouter's attempts have the same line-up, so any one of them can label the block.
view LineUp(block: Block, attempt: Attempt) {
  lettering = sorting.lettering
  (top, bottom) = (lettering.top(), block.bottom - block.top)
  size = lettering.enlarge(15.0)
  spine = size + 9.0

  <g class="line-up" transform="translate({margin} {block.top})">
    <rect x={-10.0 - spine} y={top} width={spine} height={bottom - top}/>
    <text
      class="shouter"
      transform="translate({-10.0 - spine / 2.0} {(top + bottom) / 2.0}) rotate(-90)"
      font-size={size}
    >
      {sorting.order.reading(attempt)}
    </text>
    for place, bib in attempt.line_up key place {
      (x, y) = (column_x(place), lettering.bib_y(place))
      if lettering.is_staggered {
        <path class="leader" d="M {x} {y + lettering.size / 2.0} V 0"/>
      }
      <text class="bib" x={x} y={y} font-size={lettering.size}>"{bib}"</text>
    }
  </g>
}
