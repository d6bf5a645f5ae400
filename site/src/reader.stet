// How the reader is looking at the chart.
import ./attempt { Attempt }
import ./edition
import ./halftone { Dot, Layout }
import ./inquiry { row_of }
import ./lettering { lettering_for }
import ./orders { Order }
import ./ruler

var wants_rerun = true

pub live is_rerun = @wants_rerun and not edition.carried_motions.is_empty()

// The picture that's shown. Its dots, quotes and replays are all read from here.
pub live attempts = if @is_rerun and edition.sitting is some(committee) {
  committee.attempts()
} else {
  edition.real_attempts
}

pub live rows = @attempts.map(row_of)

// What follows the word "Attempt", so that nobody takes a rerun for news.
pub fn number_of(attempt: Attempt) -> Text {
  if @is_rerun { "{attempt.number}, rerun" } else { "{attempt.number}" }
}

pub var order = Order.time
pub live lettering = lettering_for(ruler.scale)
pub live layout = Layout(@attempts, @order, @lettering)

pub var pointed: Dot? = none

// Where the arrow keys start from, so that a replay doesn't lose the reader's place.
var bookmark: Dot? = none

pub fn sort_by(chosen: Order) {
  @order = chosen
  @pointed = none
}

pub fn show_rerun() {
  @wants_rerun = true
  @pointed = none
}

pub fn flip_picture() {
  @wants_rerun = not @wants_rerun
  @pointed = none
}

pub fn point_at(dot: Dot?) { @pointed = dot }

// The first step lands on the bookmark, or else on the top left dot.
pub fn step(down: Int, right: Int) {
  @pointed = if @pointed is some(dot) {
    @layout.step(dot, down, right)
  } else {
    @bookmark else Dot { index: @layout.ranking[0], place: 0 }
  }
}

// The index of the attempt whose row has been taken off the page.
pub var replaying: Int? = none

pub fn replay(index: Int) {
  @replaying = index
  @bookmark = @pointed
  @pointed = none
}

pub fn replay_pointed() {
  if @pointed is some(dot) { replay(dot.index) }
}

pub fn close_replay() { @replaying = none }

pub fn read_next_year() {
  edition.print_next_year()
  sort_by(:time)
}
