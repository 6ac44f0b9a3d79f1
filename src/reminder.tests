test parse_time {
  "0"                               => 0
  "1799400600"                      => 1_799_400_600
  "2027-01-08T09:30:00Z"            => 1_799_400_600
  "2027-01-08T10:30:00+01:00"       => 1_799_400_600
  "2027-01-08T09:30:00.000Z"        => 1_799_400_600
  "9999-12-31T23:59:59Z"            => max_time
  "2027-01-08T09:30:00.000000001Z"  => none
  "2027-01-08T09:30:00.0000000001Z" => none
  "2027-01-08T09:30:00"             => none
  "2027-02-30T09:30:00Z"            => none
  "1969-12-31T23:59:59Z"            => none
  "1799400600000"                   => none
  "-1"                              => none
  ""                                => none
}

expect format_time(1_799_400_600) == "2027-01-08T09:30:00Z"

test "a printed time reads back" (seconds: Time) {
  expect parse_time(format_time(seconds)) == seconds
}

test "a fraction of any length is accepted only if it's zero" {
  digit = each(0..10)
  fraction = "{"0".repeat(each(0..20))}{digit}{each("", "00")}"
  ending = each("Z", "+00:00")
  expect parse_time("1970-01-01T00:00:05.{fraction}{ending}") == if digit == 0 { 5 } else { none }
}
