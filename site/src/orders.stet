// The ways to sort the chart's rows.
import ./attempt { Attempt, Gap, Speed, metre }
import ./crew { Shouter }

pub table Order | label: Str {
  time          | "Running order"
  gap           | "Gap length"
  speed         | "Speed"
  shouter       | "Who was shouting"
}

fn Order.measure(self, attempt: Attempt) -> Int {
  match self {
    :time => attempt.number
    :gap => attempt.gap
    :speed => attempt.speed
    :shouter => Int(attempt.shouter)
  }
}

// The attempts' indexes from the top of the chart to the bottom. Ties stay as they happened.
pub fn Order.ranking(self, attempts: [Attempt]) -> List<Int> {
  claim is_permutation(result, range_list(0, attempts.size))
  claim every i in 1..result.size {
    @measure(attempts[result[i - 1]]) <= @measure(attempts[result[i]])
  }

  claim every i in 1..result.size {
    @measure(attempts[result[i - 1]]) != @measure(attempts[result[i]]) or result[i - 1] < result[i]
  }

  var indexes = List.filled_by(attempts.size, index => index)
  indexes.sort_by(index => @measure(attempts[index]))
  indexes
}

// The indexes of the attempts in a shouter's block of the chart, from the top down.
pub fn turns_of(shouter: Shouter, attempts: [Attempt]) -> List<Int> {
  claim every index in result {
    0 <= index < attempts.size and attempts[index].shouter == shouter
  }

  claim every index, attempt in attempts { attempt.shouter != shouter or result.has(index) }
  claim every i in 1..result.size { result[i - 1] < result[i] }

  List.filled_by(attempts.size, index => index).filter(index => attempts[index].shouter == shouter)
}

// What the chart's axis says beside this attempt.
pub fn Order.reading(self, attempt: Attempt) -> Text {
  match self {
    :time => "No. {attempt.number}"
    :gap => gap_text(attempt.gap)
    :speed => speed_text(attempt.speed)
    :shouter => attempt.shouter.title
  }
}

fn gap_text(gap: Gap) -> Text { "{(F64(gap) / F64(metre)).to_fixed(2)} m" }

fn speed_text(speed: Speed) -> Text { "{(F64(speed) / 1000.0).to_fixed(2)} m/s" }

pub fn particulars(attempt: Attempt) -> Text {
  "{gap_text(attempt.gap)} gap, {speed_text(attempt.speed)}, {attempt.shouter.in_passing} shouting"
}
