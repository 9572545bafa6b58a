// The data sheet of the invented port. A board provides `Uart`, with one register access for each
// operation. A frame is a start bit, eight data bits, a parity bit if there is one, and a stop bit.
//
// There are two wires for flow control. RTS tells the peer that it may send, and the peer's CTS
// tells us the same. The port acts on neither by itself.

pub module

import ./divisor

pub type Divisor = divisor.Divisor

// The size of each hardware queue.
pub const queue_size = 16

// How many frames' time the line has to be idle for that to count as a silence.
pub const silence_frames = 4

// `on_send_room` interrupts while the send queue holds no more than this.
pub const send_low_level = 4

pub type TriggerLevel = Int where 1 <= it <= queue_size
pub type Parity = no_parity | even | odd

pub port Uart {
  // Bits 0 to 4 count the entries in the receive queue, and bits 8 to 12 the bytes in the send
  // queue. The other bits are the `status_` flags. Reading it changes nothing.
  read_status() -> u16
    guarded claim received_count(result) <= queue_size and unsent_count(result) <= queue_size

  // Removes the oldest entry from the receive queue, which mustn't be empty. Bits 0 to 7 are the
  // byte, and the others are the `entry_` flags.
  read_data() -> u16

  // Adds a byte to the send queue, which mustn't be full.
  write_data(byte: u8)

  // Sets the speed and the parity. A byte that's being sent is ruined, but one that's arriving is
  // finished as it began.
  write_line(divisor: Divisor, parity: Parity)

  write_trigger(level: TriggerLevel)

  // Enables a set of the `on_` causes. The port interrupts for as long as one of them holds.
  write_interrupts(causes: u8)

  // Sets the RTS wire, which starts off.
  write_rts(is_on: Bool)
}

// There was a silence while the receive queue held something, and it hasn't been emptied since.
pub const status_silence: u16 = 1 << 5

// A byte has left the send queue, and its stop bit hasn't finished.
pub const status_shifting: u16 = 1 << 13

// The CTS wire is on.
pub const status_cts: u16 = 1 << 14

pub const entry_parity_error: u16 = 1 << 8
pub const entry_framing_error: u16 = 1 << 9

// The line was held low for more than a frame. The entry has no byte, and its parity and framing
// flags mean nothing.
pub const entry_break: u16 = 1 << 10

// What arrived next was lost, because the queue was full. The flag goes on the newest entry, since
// one in the status register couldn't say where the loss was if the queue was being read just then.
pub const entry_overrun: u16 = 1 << 11

// This is the first entry since a silence.
pub const entry_starts_burst: u16 = 1 << 12

// The receive queue has reached the trigger level, or `status_silence` is set.
pub const on_receive: u8 = 1 << 0

// The send queue is down to `send_low_level`.
pub const on_send_room: u8 = 1 << 1

// The send queue is empty, and `status_shifting` is clear.
pub const on_send_done: u8 = 1 << 2

// `status_cts` is set.
pub const on_cts: u8 = 1 << 3

pub fn received_count(status: u16) -> Int { status & 0x1f }

pub fn unsent_count(status: u16) -> Int { (status >> 8) & 0x1f }

// An empty send queue isn't enough, since its last byte takes a frame's time to leave.
pub fn is_done_sending(status: u16) -> Bool {
  unsent_count(status) == 0 and (status & status_shifting) == 0
}
