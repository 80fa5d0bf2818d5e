// A day lasts ten minutes, of which the last is night. Times are in seconds since sunrise.

pub const length = 600
pub const sunset = 540

// The world begins in the middle of the morning.
pub const start = 90

// Swallows turn for home a little before the light goes.
pub fn is_roosting_time(second: F32) -> Bool { second >= F32(sunset - 8) }
