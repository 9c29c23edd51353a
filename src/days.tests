// The proofs take each zone's offset from the time zone database, so these check that by hand.

fn at(utc: Str) -> Moment { time.parse(utc) else panic("that isn't a time") }

fn date_in(zone_name: Str, utc: Str) -> Text { "{date(in_zone(zone_name, at(utc)))}" }

test date_in {
  // Summer time begins on March 14, so that day has 23 hours.
  "America/Chicago", "2027-03-14T05:59:59Z"    => "2027-03-13"
  "America/Chicago", "2027-03-14T06:00:00Z"    => "2027-03-14"
  "America/Chicago", "2027-03-15T04:59:59Z"    => "2027-03-14"
  "America/Chicago", "2027-03-15T05:00:00Z"    => "2027-03-15"

  // It ends on November 7, which has 25.
  "America/Chicago", "2027-11-07T05:00:00Z"    => "2027-11-07"
  "America/Chicago", "2027-11-08T05:59:59Z"    => "2027-11-07"
  "America/Chicago", "2027-11-08T06:00:00Z"    => "2027-11-08"

  // A leap day, and a new year that comes before UTC's.
  "America/Chicago", "2028-03-01T05:59:59Z"    => "2028-02-29"
  "Australia/Brisbane", "2027-12-31T13:59:59Z" => "2027-12-31"
  "Australia/Brisbane", "2027-12-31T14:00:00Z" => "2028-01-01"
}

// If one did, records that were made just before it would be in the future.
test "in no zone does a change of the clocks turn the date back" {
  for name in tzdata.names() {
    yard_zone = tzdata.load(name) else panic("every listed zone loads")
    var since = at("2027-01-01T00:00:00Z")
    while yard_zone.next_change(since) is some(change) and change < at("2037-01-01T00:00:00Z") {
      expect in_zone(name, change - 1ms) <= in_zone(name, change)
      since = change
    }
  }
}
