// The words and numbers round the edge of the chart.
import ./attempt { Attempt }
import ./halftone { Block, column_x, margin, width }
import ./reader

const marked_ranks = [0, 24, 49, 74, 99, 124, 149, 174, 199]

pub view Axes() {
  <g class="axes">
    if reader.order == :shouter {
      for block in reader.layout.blocks {
        <LineUp block={block} attempt={reader.attempts[block.first]}/>
      }
    } else {
      <Scale/>
    }
  </g>
}

view Scale() {
  <text x={margin} y="11">"TAIL"</text>
  <text class="note" x={(margin + width) / 2.0} y="11">"the shout travels this way →"</text>
  <text class="at-end" x={width - 6.0} y="11">"HEAD"</text>
  for rank in marked_ranks {
    index = reader.layout.ranking[rank]
    <text class="reading at-end" x={margin - 5.0} y={reader.layout.starts[index].y}>
      {reader.order.reading(reader.attempts[index])}
    </text>
  }
}

// All of a shouter's attempts have the same line-up, so any one of them can label the block.
view LineUp(block: Block, attempt: Attempt) {
  lettering = reader.lettering
  (top, bottom) = (lettering.top(), block.bottom - block.top)

  <g class="line-up" transform="translate({margin} {block.top})">
    <rect x="-34" y={top} width="24" height={bottom - top}/>
    <text class="shouter" transform="translate(-22 {(top + bottom) / 2.0}) rotate(-90)">
      {reader.order.reading(attempt)}
    </text>
    for place, bib in attempt.line_up key place {
      (x, y) = (column_x(place), lettering.bib_y(place))
      if lettering.is_staggered {
        <path class="leader" d="M {x} {y + lettering.size / 2.0} V 0"/>
      }
      <text class="bib" x={x} y={y} font-size={lettering.size}>"{bib}"</text>
    }
  </g>
}
