// The clock of the tests that call a kit's methods directly.

pub fn hour(number: Int) -> Moment { Moment.epoch() + 1h * number }
