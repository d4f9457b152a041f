// People number the teams from 1. The engine and the journal know each by its position, from 0.
// Only this module converts between the two.

// It's kept as text, since a number that's too large for an Int is only unknown.
pub type TeamNumber = Text where is_counting_number(it), "must be a whole number from 1 up"

fn is_counting_number(text: Str) -> Bool {
  digits = text.trim_prefix("+").bytes
  digits.all(digit => digit.is_digit()) and digits.any(digit => digit != '0')
}

pub spec fn is_number_of(number: TeamNumber, at: Int) -> Bool { parsed_int(number) == at + 1 }

// Returns none if there are too few teams for one to have that number.
pub fn position_of(number: TeamNumber, team_count: Size) -> Size? {
  claim if result is some(at) { at < team_count }
  claim every at in 0..team_count { (result == at) == is_number_of(number, at) }

  value = try number.to_int()
  if 1 <= value <= team_count { value - 1 } else { none }
}

pub fn number_at(at: Size) -> Int { at + 1 }

// Leaves out a plus sign and leading zeros, unless the number is too large to read.
pub fn tidied(number: TeamNumber) -> Text { number.to_int().map(value => "{value}") else number }
