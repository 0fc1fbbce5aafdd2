// What the pillows reported on one day.

// Snow water equivalent, in whichever unit the surveyors use.
pub type Swe = Decimal(2) where it >= 0

pub type Reading = good(Swe) | missing | bad

// Each pillow's reading, by its name.
pub type Day = Map<Text, Reading>
