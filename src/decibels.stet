// Sound levels, in tenths of a decibel, which is how finely meters read.
type Written = Decimal(1)

// Air can't carry a level over 194 dB.
pub type Level = Int where 0 <= it <= 2_000

// Reads a number such as "85" or "91.5", and returns its tenths.
pub fn parse(word: Str) -> Int? { (try Written.read(word)).units }

pub fn text(tenths: Int) -> Text { "{Written.units(tenths)}" }

expect parse("85") == 850 and parse("91.5") == 915
expect parse(each("", "loud", "NaN", "91.55", "91,5")) is none
expect text(850) == "85.0" and text(-5) == "-0.5"
