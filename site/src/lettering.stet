// How the bibs and the other words round the chart are set, in the chart's units.
import ./crew { Place }

// The chart shrinks to fit the window, so a narrow one needs larger type. That's too wide for one
// column, and the bibs take turns between two lines. `foot` is the room between them and the block.
pub table Lettering | size: F64 | is_staggered: Bool | foot: F64 {
  small             | 12.5      | false              | 6.0
  medium            | 17.0      | true               | 12.0
  large             | 25.0      | true               | 14.0
}

const least_pixels = 10.0

// The fattest dots hang this far below the block above.
const headroom = 6.0

// `scale` is how many pixels one of the chart's units takes.
pub fn lettering_for(scale: F64) -> Lettering {
  // A window of 360 pixels has a scale of more than 0.4, even with a scroll bar.
  claim if scale >= 0.4 { result.size * scale >= 10.0 }

  Lettering.all.first_where(lettering => lettering.size * scale >= least_pixels) else :large
}

fn Lettering.line_height(self) -> F64 { @size * 1.2 }

// No words are set smaller than the bibs.
pub fn Lettering.enlarge(self, usual_size: F64) -> F64 { max(usual_size, @size) }

// The room over the rows for the words along the top.
pub fn Lettering.axis_height(self) -> F64 { @line_height() + 7.0 }

// Larger readings are too wide for the margin, so they take two lines. The last needs this much
// room under the rows.
pub fn Lettering.overhang(self) -> F64 {
  if @is_staggered { @size * 1.6 } else { 0.0 }
}

// The top of the bibs, measured from the top of their block.
pub fn Lettering.top(self) -> F64 { @bib_y(0) - @line_height() / 2.0 }

pub fn Lettering.height(self) -> F64 { headroom - @top() }

// The middle of a column's bib, measured from the top of its block.
pub fn Lettering.bib_y(self, place: Place) -> F64 {
  -@foot - @line_height() * (if @is_staggered and place % 2 == 0 { 1.5 } else { 0.5 })
}
