// The names of the history's folders. Each is a second in UTC, as in 2027-01-06T020000Z, so they
// sort from the oldest to the newest.
import time

fn name_of(moment: Moment) -> Text {
  clock = time.time_of_day(moment)
  "{time.date(moment)}T{clock.hour.zero_pad(2)}{clock.minute.zero_pad(2)}{clock.second.zero_pad(2)}Z"
}

// Returns none unless a run could have chosen exactly this name.
pub fn parse(name: Str) -> Moment? {
  (date, some(clock)) = name.bytes.cut('T') else return none
  if clock.size != 7 { return none }
  moment = try time.parse(concat([date, "T", clock[..2], ":", clock[2..4], ":", clock[4..]]))
  if name_of(moment) == name { moment } else { none }
}

pub fn first_free(start: Moment, taken: Set<Text>) -> Text {
  claim not taken.has(result)

  var moment = start
  loop {
    name = name_of(moment)
    if not taken.has(name) { return name }
    moment += 1s
  }
}

test "a stamp is the start's second, or the next that's free" {
  start = time.parse("2027-12-31T23:59:58.9Z") else panic("it's a time")
  expect first_free(start, Set()) == "2027-12-31T235958Z"
  taken: List<Text> = ["2027-12-31T235958Z", "2027-12-31T235959Z", "2028-01-01T000001Z"]
  expect first_free(start, Set.of(taken)) == "2028-01-01T000000Z"
}

test "a stamp reads back" (seconds: u32) {
  expect parse(name_of(Moment.from_seconds(seconds))) == Moment.from_seconds(seconds)
}

test "a name that's nearly a stamp isn't one" {
  names = """
    mine T 2001-02-29T020000Z 2001-01-01T240000Z 2016-12-31T235960Z 2001-01-01T020000z
    2001-01-01t020000Z 2001-01-01T02:00:00Z 2001-01-01T020000 2001-01-01T020000Z.old
    +001-01-01T020000Z 2001-01-01T0é000Z
    """
  for name in names.words() { expect parse(name) is none }
}
