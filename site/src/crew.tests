// Otherwise a year's dawdler could be found, but not named on the coupon.
test "every carrier is singled out by their number, and by their name" {
  for bib in in_bib_order() {
    expect search("{bib}") == [bib] and search(name_of(bib)) == [bib]
  }
}

test "every carrier is singled out by their first name, and by their surname" {
  bib = each(1..=40)
  for word in name_of(bib).split(' ') { expect search(word) == [bib] }
}

// "Will" mustn't accuse Agnes Twill.
test "a piece of a name finds its carrier just if it's how one of their names begins" {
  for bib in in_bib_order() {
    name = name_of(bib).lower_ascii()
    surname = name[first_name_of(bib).size + 1..]
    for from in 0..name.size {
      for to in from + 1..=name.size {
        piece = name[from..to].trim()
        expect search(piece).has(bib) == (name.starts_with(piece) or surname.starts_with(piece))
      }
    }
  }
}

test "a number with a name finds a carrier just if both are theirs, in any case of letters" {
  number = each(0..=41)
  for bib in in_bib_order() {
    for entry in ["{number}. {name_of(bib)}", "{name_of(bib)}, bib {number}"] {
      expected: List<Bib> = if number == bib { [bib] } else { [] }
      for written in [entry, entry.lower_ascii(), " {entry.upper_ascii()} "] {
        expect search(written) == expected
      }
    }

    for word in ["bib", "Bib", "BIB"] {
      expect search("{word} {number}").has(bib) == (number == bib)
    }
  }
}
