// An interrupt-driven driver for a serial port.

pub module

import ./divisor

pub type Hertz = divisor.Hertz
pub type Tolerance = divisor.Tolerance
