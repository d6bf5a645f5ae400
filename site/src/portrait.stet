// An artist's impression of a carrier, pressed between two slabs of dragon.
import ./attempt { is_flattened, metre }
import ./crew { Bib }

// There are seven of these, so that they combine differently with the spectacles and noses.
const headgear = [
  "M -26 -8 C -34 -44 34 -44 26 -8 C 16 -28 -4 -16 -26 -8",
  "M -36 -17 H 36 V -21 H 23 C 24 -48 -24 -48 -23 -21 H -36 Z",
  "M -24 20 C -50 -52 50 -52 24 20 C 28 -4 18 -16 0 -22 C -18 -16 -28 -4 -24 20",
  "M -26 -15 C -24 -42 24 -42 26 -15 Z M 0 -34 a 6 6 0 1 1 0.1 0",
  "M -25 -8 a 8 8 0 0 1 0 -16 a 10 10 0 0 1 16 -9 a 11 11 0 0 1 18 0 a 10 10 0 0 1 16 9 a 8 8 0 0 1 0 16 Q 0 -32 -25 -8",
  "M -27 -15 C -32 -40 18 -42 27 -22 L 38 -16 Z",
  "M -25 -10 L -29 -32 L -17 -27 L -12 -41 L -2 -30 L 8 -42 L 14 -28 L 28 -33 L 25 -10 Q 0 -28 -25 -10",
]

pub view Portrait(bib: Bib, squash: Int) {
  pressure = F64(squash) / F64(squash + metre)
  width = 1.15 - pressure * 0.95
  slab = 27.0 * width + (1.0 - pressure).powi(6) * 14.0

  <svg viewBox="-50 -58 100 116" aria-hidden="true">
    <g transform="scale({width} {1.0 + pressure * 0.35})">
      <path class="solid" d="M -28 60 C -28 22 28 22 28 60 Z"/>
      <ellipse class="skin" rx="25" ry="31"/>
      <path class="solid" d={headgear[bib % headgear.size]}/>
      <path d="M -17 -11 L -4 -6 M 17 -11 L 4 -6 M 0 0 q {4 + bib % 4 * 2} 10 -2 10"/>
      for side in [-10, 10] {
        if bib % 3 == 0 or is_flattened(squash) { <circle class="skin" cx={side} r="7"/> }
        <circle class="solid" cx={side} r="1.5"/>
      }
      if is_flattened(squash) {
        <ellipse class="solid" cy="21" rx="7" ry="5"/>
      } else {
        <path d="M -9 22 Q 0 {17.0 - pressure * 20.0} 9 22"/>
      }
    </g>
    for side in [-1, 1] {
      <path
        class="slab"
        transform="scale({side} 1)"
        d="M {slab + 12.0} -60 q -24 60 0 120 H 70 V -60 Z"
      />
    }
  </svg>
}
