// The ids that publishers see. The library's `tx.new_id()` won't do for those: whenever the clock
// doesn't move on, it counts up, so a publisher could read from it how many jobs others submit.
import codec

pub const size = 32
const time_digits = 14

// The random part of an id. It's made apart from the rest, so that a proof can compare two replies.
pub fn new_salt() -> Text { codec.hex(Random.bytes(9)) }

// Returns an id that sorts after `previous`, and shows nothing but that and the time. Like the
// library's, which older rows have, it's the microsecond in hex and then 18 random digits.
pub fn after(previous: Str?, now: Moment, salt: Str) -> Text {
  earliest = if previous is some(id) { time_of(id) + 1 } else { 0 }
  max(now.micros(), earliest).hex(time_digits) + salt
}

fn time_of(id: Str) -> Int {
  Int(id.first_bytes(time_digits).parse_digits(16) else panic("an id starts with its time"))
}

test "ids are in order, whatever the clock does" (seconds: List<i32>) {
  var previous: Text? = none
  for second in seconds {
    id = after(previous, Moment.from_seconds(second), new_salt())
    expect id.size == size and id > (previous else "")
    previous = id
  }
}

test "an id follows one that the library made" {
  older = "0668a13e09f031c3c5f49b000edc49dc"
  expect after(older, Moment.from_ms(1_803_891_600_126), "ab") == "0668a13e09f032ab"
  expect after(older, Moment.from_ms(1_803_891_600_127), "ab") == "0668a13e09f418ab"
}

expect new_salt() != new_salt()
