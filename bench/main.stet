// Times the driver's own work, against a port that's always ready and costs almost nothing.

import serialport { Driver, Settings }
import ../uart { Divisor, Parity, TriggerLevel, Uart }

const total_bytes = 1 << 30

// It always holds a trigger level's worth of bytes, and its send queue is always empty.
type EagerPort { level: TriggerLevel = 1, next_byte: u8 = 0, sum_sent: u64 = 0 }

EagerPort is Uart {
  fn read_status(self) -> u16 { u16(@level) }

  fn read_data(edit self) -> u16 {
    @next_byte = @next_byte +% 1
    @next_byte
  }

  fn write_data(edit self, byte: u8) { @sum_sent = @sum_sent +% u64(byte) }
  fn write_line(self, _divisor: Divisor, _parity: Parity) {}
  fn write_trigger(edit self, level: TriggerLevel) { @level = level }
  fn write_interrupts(self, _causes: u8) {}
  fn write_rts(self, _is_on: Bool) {}
}

// Sends back every byte that arrives.
fn echo() {
  var driver = Driver<256, 256>.open(Settings { clock_hz: 1_843_200 }, 115_200)
  var buffer = [u8(0); 128]
  while driver.position() < total_bytes {
    for _ in 0..8 { driver.on_interrupt() }
    :bytes(count) = driver.read(edit buffer) else panic("this port has no faults")
    if driver.write(buffer[..count]) < count { panic("this port sends faster than it receives") }
  }
}

fn main() {
  var port = EagerPort {}
  start = Clock.monotonic()
  with Uart = edit port { echo() }
  nanoseconds = (Clock.monotonic() - start).float_seconds() * 1e9 / F64(total_bytes)
  Console.print("{nanoseconds.to_fixed(2)} ns to receive and send a byte (sum {port.sum_sent})")
}
