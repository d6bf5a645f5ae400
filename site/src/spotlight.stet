// The dot that's lit and quoted. pointing.stet says what lights it.
import ./halftone { Dot, Layout }

pub var lit: Dot? = none

// Where the arrow keys start from, so that a replay doesn't lose the reader's place.
var bookmark: Dot? = none

pub fn move_to(dot: Dot?) { @lit = dot }

pub fn put_out() { @lit = none }

pub fn put_out_and_keep_place() {
  @bookmark = @lit
  @lit = none
}

// The first step lands on the bookmark, or else on the top left dot.
pub fn step(layout: Layout, down: Int, right: Int) {
  @lit = if @lit is some(dot) {
    layout.step(dot, down, right)
  } else {
    @bookmark else Dot { index: layout.ranking[0], place: 0 }
  }
}
