// The kinds of value that people enter. Each is checked as a request is read.
import time { Date }

// What a market, a recipe, a study or another record is called in paths and in other records. It
// has one spelling, so that "US" and "us" can't become two markets.
pub type Code = Text where is_code(it), "must be 1 to 64 of a-z, 0-9, - and _"

pub type Words = Text where not it.is_blank() and it.size <= 2_000, "must be 1 to 2,000 bytes"

// The range leaves room to count any number of `Days` back or ahead without leaving the calendar.
pub type Day = Date where 1900 <= it.year <= 2999, "must be in the years 1900 to 2999"

pub type Days = Int where 0 <= it <= 3_650

// How many printed boxes are on one pallet.
pub type PalletSize = Int where 1 <= it <= 1_000_000

pub type Codes = List<Code>
  where 1 <= it.size <= 100 and Set.of(it).size == it.size, "must list 1 to 100 different codes"

// The date in UTC.
pub fn day_of(now: Moment) -> Day {
  Day.of(time.date(now)) else panic("the clock is in the years 1900 to 2999")
}

fn is_code(text: Str) -> Bool {
  1 <= text.size <= 64 and text.bytes.all(byte => byte is 'a'..='z' | '0'..='9' | '-' | '_')
}

expect is_code("powder-2_b") and is_code("a".repeat(64))
expect not is_code(each("", "US", "a b", "a/b", "..", "é", "a".repeat(65)))
