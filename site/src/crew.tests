// Otherwise a year's dawdler could be found, but not named on the coupon.
test "every carrier is singled out by their number, and by their name" {
  for bib in in_bib_order() {
    expect search("{bib}") == [bib] and search(name_of(bib)) == [bib]
  }
}
