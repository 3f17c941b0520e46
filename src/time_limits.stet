// The ends of Moment and Duration, which the language doesn't name. Plain arithmetic clamps there.

// These are about 18,000 years before and after 1970.
pub const first_moment = Moment.checked_from_micros(-(1 << 59)) else panic("it's in range")
pub const last_moment = Moment.checked_from_micros(1 << 59) else panic("it's in range")

pub const longest_duration = last_moment - first_moment
