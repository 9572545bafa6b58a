// The driver's claims are proved for each pair of buffer sizes that some code uses, so this uses
// the smallest pair, an uneven one and the README's. It also shows that the driver never allocates,
// which can only be checked once the port has a provider.

import ./serialport { Driver, Settings }
import ./simulator as _simulator  // The claim about who sets the speed has to cover it too.
import ./uart { Divisor, Parity, TriggerLevel, Uart }

pub fn use_each_size(settings: Settings, baud: u32, edit buffer: [u8]) {
  claim never allocates

  use_every_call<16, 16>(settings, baud, edit buffer)
  use_every_call<100, 37>(settings, baud, edit buffer)
  use_every_call<256, 256>(settings, baud, edit buffer)
}

fn use_every_call<receive_size, send_size>(settings: Settings, baud: u32, edit buffer: [u8]) {
  with Uart = Unplugged {} {
    var driver = Driver<receive_size, send_size>.open(settings, baud) catch _ { return }
    driver.on_interrupt()
    _ = driver.read(edit buffer)
    _ = driver.write(buffer)
    _ = driver.cancel_sending()
    driver.set_speed(baud) catch _ {}
    _ = (driver.position(), driver.send_room(), driver.trigger_level(), driver.is_changing_speed())
    _ = (driver.is_holding_peer_off(), driver.is_waiting_for_cts(), driver.has_finished_sending())
  }
}

type Unplugged {}

Unplugged is Uart {
  fn read_status(self) -> u16 { 0 }
  fn read_data(self) -> u16 { 0 }
  fn write_data(self, _byte: u8) {}
  fn write_line(self, _divisor: Divisor, _parity: Parity) {}
  fn write_trigger(self, _level: TriggerLevel) {}
  fn write_interrupts(self, _causes: u8) {}
  fn write_rts(self, _is_on: Bool) {}
}
