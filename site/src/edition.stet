// The day that the paper is reporting.
import ./day { Day }
import ./inquiry { row_of }

// The year seeds the day, so everybody who opens the page has the same puzzle.
pub var year = 1974

pub live attempts = Day(@year).attempts
pub live rows = @attempts.map(row_of)
