test "a team is found by the number that it's shown with, and by no later one" {
  at = each(0..12)
  number: TeamNumber = "{each("", "+", "00")}{number_at(at)}"
  expect position_of(number, team_count: at + 1) == at
  expect position_of(number, team_count: at) is none
}

expect TeamNumber.of(each("0", "{Int.min_value()}")) is none
expect tidied("+007") == "7"
expect tidied("+09223372036854775808") == "+09223372036854775808"
