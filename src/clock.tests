import ../share/hours { at }

test "an evening in Los Angeles is still that day, though it's the next in UTC" {
  clock = in_zone("America/Los_Angeles", time.parse("2027-03-02T01:30:59Z") else never)
  expect "{clock.date}" == "2027-03-01" and clock.time == at("17:30")
}
