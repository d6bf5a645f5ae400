// How the reader is looking at the chart.
import ./edition
import ./halftone { Dot, Layout }
import ./orders { Order }

pub var order = Order.time
pub live layout = Layout(edition.attempts, @order)

pub var pointed: Dot? = none

pub fn sort_by(chosen: Order) {
  @order = chosen
  @pointed = none
}

pub fn point_at(dot: Dot?) { @pointed = dot }

// The first step lands on the top left dot.
pub fn step(down: Int, right: Int) {
  @pointed = if @pointed is some(dot) {
    @layout.step(dot, down, right)
  } else {
    Dot { index: @layout.ranking[0], place: 0 }
  }
}
