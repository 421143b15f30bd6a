// The units that people read and write. Each is exactly a whole number of the log's units.

pub type Miles = Decimal(5)  // Its unit is a tick.
pub type Inches = Decimal(3)
