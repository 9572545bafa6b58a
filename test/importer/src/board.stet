// A board whose registers are only known at run time.

import acme/serialport/uart { Divisor, Parity, TriggerLevel, Uart }

pub port Registers {
  load(address: u8) -> u16
  store(address: u8, value: u16)
}

pub data Board {}

pub Board is Uart {
  fn read_status(self) -> u16 { Registers.load(0) }
  fn read_data(self) -> u16 { Registers.load(1) }
  fn write_data(self, byte: u8) { Registers.store(1, byte) }

  fn write_line(self, divisor: Divisor, parity: Parity) {
    Registers.store(2, divisor)
    Registers.store(3, u16(Int(parity)))
  }

  fn write_trigger(self, level: TriggerLevel) { Registers.store(4, u16(level)) }
  fn write_interrupts(self, causes: u8) { Registers.store(5, causes) }
  fn write_rts(self, is_on: Bool) { Registers.store(6, if is_on { 1 } else { 0 }) }
}
