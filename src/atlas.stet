// The numbers of the sites, which are the museum's cliffs and the field sites.
import ./cliffs { puzzles }
import ./fairness { is_fair }
import ./field { FieldNumber }
import ./puzzle { Puzzle }

pub const museum_size = 8

pub type SiteNumber = Int
  where 1 <= it <= museum_size or field.first_number <= it <= field.last_number

pub fn is_in_field(number: SiteNumber) -> Bool { number > museum_size }

// Reads a number that's typed after g, or on the command line.
pub fn parse_number(text: Str) -> SiteNumber? {
  if text.starts_with("0") { return none }
  SiteNumber.of(try text.parse_digits(10))
}

pub fn puzzle_at(number: SiteNumber) -> Puzzle {
  claim if is_in_field(number) { is_fair(result) }

  if is_in_field(number) { field.site(number) } else { puzzles[number - 1] }
}

// These two go round the museum, or round the field sites.
pub fn next(number: SiteNumber) -> SiteNumber {
  claim is_in_field(result) == is_in_field(number)
  claim previous(result) == number

  if number == museum_size { return 1 }
  if number == field.last_number { field.first_number } else { number + 1 }
}

pub fn previous(number: SiteNumber) -> SiteNumber {
  claim is_in_field(result) == is_in_field(number)

  if number == 1 { return museum_size }
  if number == field.first_number { field.last_number } else { number - 1 }
}
