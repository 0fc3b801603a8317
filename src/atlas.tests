expect puzzles.size == museum_size

test "just the sites' numbers are read, and only as they're usually written" {
  for number in 0..=10_000 {
    is_site = 1 <= number <= 8 or 1000 <= number <= 3999
    expect parse_number("{number}") == if is_site { SiteNumber(number) } else { none }
    expect parse_number("0{number}") is none
  }
}

test "other text isn't a site's number" {
  expect parse_number(each("", "abc", "+1", "-1", " 1", "1 ", "1_000", "1e3", "9".repeat(30)))
    is none
}
