// The driver's claims are proved for each pair of buffer sizes that some code uses, so this uses
// the smallest pair, an uneven one and the README's. It also shows that the driver never allocates,
// which can only be checked once the port has a provider.

import ./every_call { use_every_call }
import ./serialport { Settings }
import ./simulator as _simulator  // The claim about who sets the speed has to cover it too.
import ./uart { Divisor, Parity, TriggerLevel, Uart }

pub fn use_each_size(settings: Settings, baud: u32, edit buffer: [u8]) {
  claim never allocates

  with Uart = Unplugged {} {
    use_every_call<16, 16>(settings, baud, edit buffer)
    use_every_call<100, 37>(settings, baud, edit buffer)
    use_every_call<256, 256>(settings, baud, edit buffer)
  }
}

type Unplugged {}

Unplugged is Uart {
  fn read_status(self) -> u16 { 0 }
  fn read_data(self) -> u16 { 0 }
  fn write_data(self, _byte: u8) {}
  fn write_line(self, _divisor: Divisor, _parity: Parity) {}
  fn write_trigger(self, _level: TriggerLevel) {}
  fn write_interrupts(self, _causes: u8) {}
  fn write_rts(self, _is_on: Bool) {}
}
