const header = "handheld,name,leaves\n"

test "a roster gives each carrier's handheld and time" {
  carriers = parse("{header}7,Ann,2027-01-07T04:30:00-05:00\n0,\"Lee, Bo\",2027-01-07T09:00:00Z\n")
  expect carriers.map(carrier => carrier.handheld) == [7, 0]
  expect carriers[1].name == "Lee, Bo"
  expect carriers[0].leaves - carriers[1].leaves == 30m
}

test "two carriers can't share a handheld" {
  expect parse(
    "{header}7,Ann,2027-01-07T04:30:00Z\n7,Bo,2027-01-07T05:00:00Z\n"
  ) fails RosterError.repeated_handheld(7)
}

test "a roster needs a carrier" { expect parse(header) fails RosterError.empty }

test "a number or a time that's out of range is refused" {
  row = each("1024,Ann,2027-01-07T04:30:00Z", "-1,Ann,2027-01-07T04:30:00Z", "7,Ann,04:30")
  expect parse("{header}{row}\n") fails _
}
