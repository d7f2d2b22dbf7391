// A click would pull the tones toward itself, so a fit may count the opening for less.

// A fit ignores this share of the error in the first `size` samples.
pub data Opening { size: Size = 0, ignored: F64 = 0.0 }
