// The picture that's shown, which is the real day or its rerun. The chart's dots, quotes and
// replays are all read from here, and the news never is.
import ./attempt { Attempt }
import ./edition
import ./inquiry { row_of }
import ./spotlight

var wants_rerun = true

pub live is_rerun = @wants_rerun and not edition.carried_motions.is_empty()

pub live attempts = if @is_rerun and edition.sitting is some(committee) {
  committee.attempts()
} else {
  edition.real_attempts
}

pub live rows = @attempts.map(row_of)

// What follows the word "Attempt", so that nobody takes a rerun for news.
pub fn number_of(attempt: Attempt) -> Text {
  if @is_rerun { "{attempt.number}, rerun" } else { "{attempt.number}" }
}

pub fn choose_rerun() {
  @wants_rerun = true
  spotlight.put_out()
}

pub fn flip() {
  @wants_rerun = not @wants_rerun
  spotlight.put_out()
}
