// The kinds of number that the options and both files give. Inside the program, the units are
// tonnes, kilonewtons, meters and seconds, which need no conversion factors, and give energy in
// kilojoules.

pub type Finite = F64 where it.is_finite(), "must be a finite number"
pub type Positive = Finite where it > 0.0, "must be above zero"
pub type NotNegative = Finite where it >= 0.0, "can't be negative"

pub const standard_gravity = 9.80665  // In m/s².
