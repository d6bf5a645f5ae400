// The front page's picture.
import ./edition
import ./halftone { dots_path, height, row_start, width }

pub view Chart() {
  <svg class="dots" viewBox="0 0 {width} {height}" role="img" aria-label="The chart">
    for rank, row in edition.rows key row.number {
      start = row_start(rank, edition.rows.size)
      <path d={dots_path(row.dots)} style.translate="{start.x}px {start.y}px"/>
    }
  </svg>
}
