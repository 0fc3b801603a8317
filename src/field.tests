// test/field_sites.stet checks all 3,000 sites.

test "a number's thousand gives its grade" {
  (number, grade) = each(
    (1000, "easy"),
    (1999, "easy"),
    (2000, "medium"),
    (2999, "medium"),
    (3000, "hard"),
    (3999, "hard"),
  )
  expect site(number).name == "Field site {number} ({grade})"
}

test "a site is the same after another has been made" (number: FieldNumber, other: FieldNumber) {
  first = site(number)
  expect (site(other) == first) == (other == number)
  expect site(number) == first
}
