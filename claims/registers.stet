// The port's registers, as the driver's claims read them.
//
// The code reads the status and sets the interrupts by uart.stet's helpers and constants. These are
// a second copy on purpose, written from its data sheet. If the claims used the same ones, a wrong
// mask or bit would change both alike, and would still be proved. So don't merge them.

import ../uart { Divisor, Uart }

// The size of each of the port's queues.
pub const queue_places = 16

// The interrupt for room to send holds while no more than this many bytes are queued.
pub const send_low_mark = 4

// The bits of the interrupt register.
pub const receive_interrupt: u8 = 1 << 0
pub const send_room_interrupt: u8 = 1 << 1
pub const idle_wire_interrupt: u8 = 1 << 2
pub const cts_interrupt: u8 = 1 << 3

// The fields of the status register.
pub spec fn entries_waiting(status: u16) -> Int { status & 0x1f }
pub spec fn shows_silence(status: u16) -> Bool { (status & (1 << 5)) != 0 }
pub spec fn bytes_queued(status: u16) -> Int { (status >> 8) & 0x1f }
pub spec fn shows_byte_on_wire(status: u16) -> Bool { (status & (1 << 13)) != 0 }
pub spec fn shows_cts(status: u16) -> Bool { (status & (1 << 14)) != 0 }

pub spec fn shows_all_sent(status: u16) -> Bool {
  bytes_queued(status) == 0 and not shows_byte_on_wire(status)
}

// The entries that `status` counted, less those that this call has taken.
pub spec fn entries_left(status: u16) -> Int { entries_waiting(status) - Uart.read_data.calls.size }

// The bytes that the port last said were queued, and those that it has been given, leave a place
// free.
pub spec fn has_send_room() -> Bool {
  last Uart.read_status returned status
    and bytes_queued(status) + Uart.write_data.calls.size < queue_places
}

// The port has said that nothing is queued or on the wire, and it has been given nothing since.
pub spec fn is_wire_idle() -> Bool {
  last Uart.read_status returned status and shows_all_sent(status) and not Uart.write_data called
}

pub spec fn wrote_no_settings() -> Bool {
  Uart.write_line never called
    and Uart.write_trigger never called
    and Uart.write_interrupts never called
}

pub spec fn last_divisor_written() -> Divisor? {
  Uart.write_line.calls.last().map(call => call.args.divisor)
}

pub spec fn last_trigger_written() -> Int? {
  Uart.write_trigger.calls.last().map(call => Int(call.args.level))
}

pub spec fn last_causes_written() -> u8? {
  Uart.write_interrupts.calls.last().map(call => call.args.causes)
}

pub spec fn last_rts_written() -> Bool? { Uart.write_rts.calls.last().map(call => call.args.is_on) }
