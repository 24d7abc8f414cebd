// What an area's meter heard, second by second. Levels are kept rather than doses, so that any day
// can be assessed again under another limit or exchange rate.
must not panic

import time
import ./decibels { Level }

// Minutes since 1970 began in UTC.
pub type MinuteNumber = Int

pub type UnixSecond = Int where 0 <= it <= time.max_millis / 1_000
pub type ReadingLength = Int where 1 <= it <= 60

// A level that a meter heard for some seconds. If the meter was overloaded, it was really louder.
pub data Reading { start: UnixSecond, seconds: ReadingLength, level: Level, overloaded: Bool }

// A second that no reading has covered is none.
pub data Minute { levels: [Level?; 60] = [none; 60], overloaded: Bool = false }

pub fn Reading.first_minute(self) -> MinuteNumber { @start / 60 }
pub fn Reading.last_minute(self) -> MinuteNumber { (@start + @seconds - 1) / 60 }

// One missing second could have held the day's loudest sound.
pub fn Minute.is_measured(self) -> Bool { @levels.all(level => level is not none) }

// Whether this has every second of `earlier`, at least as loud, and its overload.
pub fn Minute.keeps(self, earlier: Minute) -> Bool {
  (@overloaded or not earlier.overloaded) and every second in 0..60 {
    match (earlier.levels[second], @levels[second]) {
      (none, _) => true
      (some(_), none) => false
      (some(was), some(level)) => level >= was
    }
  }
}

spec fn covers(reading: Reading, number: Int, second: Int) -> Bool {
  reading.start <= number * 60 + second < reading.start + reading.seconds
}

// Whether some second of the reading is in that minute.
pub spec fn Reading.touches(self, number: Int) -> Bool {
  @start < (number + 1) * 60 and number * 60 < @start + @seconds
}

// Whether `after` is `before` with the reading's seconds and its overload, and nothing else.
pub spec fn Reading.is_merged(self, number: Int, before: Minute, after: Minute) -> Bool {
  after.overloaded == (before.overloaded or @overloaded) and every second in 0..60 {
    after.levels[second]
      == if covers(self, number, second) {
        max(before.levels[second] else 0, @level)
      } else {
        before.levels[second]
      }
  }
}

// Returns the minute with the part of the reading that falls in it. Where two readings cover the
// same second, the louder one counts.
pub fn Minute.with_reading(self, number: MinuteNumber, reading: Reading) -> Minute {
  require reading.first_minute() <= number <= reading.last_minute()

  claim reading.is_merged(number, self, result)

  // Nothing that was heard gets quieter, or goes missing.
  claim every second in 0..60 {
    if @levels[second] is some(before) { result.levels[second] is some(after) and after >= before }
  }

  var levels = @levels
  first = reading.start - number * 60
  for second in 0..60 {
    if first <= second < first + reading.seconds {
      levels[second] = max(levels[second] else reading.level, reading.level)
    }
  }

  Minute { levels, overloaded: @overloaded or reading.overloaded }
}

// The network may repeat datagrams, and change their order.
pub proof fn repeats_and_order_make_no_difference(
  minute: Minute,
  number: MinuteNumber,
  a: Reading,
  b: Reading,
) {
  require a.first_minute() <= number <= a.last_minute()
  require b.first_minute() <= number <= b.last_minute()

  spec with_a = minute.with_reading(number, a)
  spec with_b = minute.with_reading(number, b)

  claim with_a.with_reading(number, a) == with_a
  claim with_a.with_reading(number, b) == with_b.with_reading(number, a)
}
