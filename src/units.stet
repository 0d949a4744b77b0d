// The quantities that a forecast works in. They're exact, so rounding can't create or lose helium.

// Helium, to the millilitre. Gas is counted as the liquid that it would make.
pub type Litres = Decimal(3)

pub const millilitres_per_litre = 1000

// A total that can't be negative.
pub type Amount = Litres where it >= 0

// The size or the daily rate of one piece of equipment. The upper limits in this file are far above
// any campus's figures, and keep the arithmetic from overflowing.
pub type Volume = Litres where 0 <= it <= 100_000

pub type Hundredths = Decimal(2)
pub type Percent = Hundredths where 0 <= it <= 100

// 100%, in a Percent's units.
pub const whole = 10_000

// Rounds down to the millilitre.
pub fn percent_of(amount: Amount, percent: Percent) -> Amount {
  claim result <= amount
  claim result.units * 10_000 <= amount.units * percent.units < (result.units + 1) * 10_000

  Litres.units(amount.units * percent.units / whole)
}

pub type Name = Text
  where not it.is_blank(), "can't be blank",
    not it.char_list().any(letter => letter.is_unsafe_to_print()), "can't have control characters"

pub const max_days = 3660  // Ten years.
pub type Days = Int where 0 <= it <= max_days

pub type Interval = Int where 1 <= it <= max_days

// The values to try for one field of a plan.
pub type Choices<T> = List<T> where not it.is_empty(), "can't be empty"

// Money, in any one currency.
pub type Price = Hundredths where 0 <= it <= 1_000_000_000

// A bill, in hundredths of that currency.
pub type Cents = i128

pub const cents_per_unit = 100

// Rounds to the nearest cent.
pub fn cost_of(amount: Amount, per_litre: Price) -> Cents {
  (i128(amount.units) * per_litre.units + 500) / 1000
}

// Writes a quotient that isn't negative to so many places, rounding halves up.
pub fn quotient_text(total: i128, divisor: i128, places: Size) -> Text {
  shift = 10.pow(places)
  rounded = (2 * total * shift + divisor) / (2 * divisor)
  if places == 0 {
    "{rounded}"
  } else {
    "{rounded / shift}.{Int(rounded % shift).zero_pad(places)}"
  }
}

// A part of a day, in hours from the start of that day's fills.
pub data Hours { from: Int, to: Int } where 0 <= from <= to <= 24

// The millilitres of a daily rate that have gone by this hour of the day.
pub spec fn by_hour(per_day: Litres, hour: Int) -> Int { per_day.units * hour / 24 }

// Returns the part of a daily rate that falls in these hours. Each end is rounded by itself, so the
// parts of a day add up to exactly the daily rate.
pub fn Hours.part_of(self, per_day: Volume) -> Volume {
  claim result <= per_day and result.units == by_hour(per_day, @to) - by_hour(per_day, @from)

  Litres.units(per_day.units * @to / 24 - per_day.units * @from / 24)
}

pub proof fn parts_make_a_day(per_day: Volume, hour: Int) {
  require 0 <= hour <= 24
  claim Hours { from: 0, to: hour }.part_of(per_day) + Hours { from: hour, to: 24 }.part_of(per_day)
    == per_day
}

expect percent_of(10, 12.5) == 1.25
expect percent_of(0.001, 99.99) == 0
expect Hours { from: 0, to: 6 }.part_of(10) == 2.5
expect cost_of(2.5, 0.99) == 248
expect quotient_text(5, 2, 0) == "3" and quotient_text(1, 30, 2) == "0.03"
