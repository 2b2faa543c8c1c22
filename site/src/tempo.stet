// The world moves on in steps of equal length.

pub const steps_per_second = 30
pub const step_seconds = 1.0 / F64(steps_per_second)
