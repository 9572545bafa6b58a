// Keeps the port's send queue supplied with the caller's bytes.

import ./ring { Ring }
import ./uart { Uart }

pub type Sender<n> { outbox: Ring<u8, n> }

pub fn Sender.new() -> Sender<n> {
  require n > 0
  claim result.unsent() == []

  Sender { outbox: Ring<u8, n>.new(0) }
}

pub fn Sender.room(self) -> Size { @outbox.room() }

// The interrupts that the sender is waiting for.
pub fn Sender.needed_causes(self) -> u8 {
  if @outbox.size > 0 { uart.on_send_room } else { 0 }
}

pub fn Sender.write(edit self, bytes: [u8]) -> Size {
  claim result == min(bytes.size, (old self).room())
  claim given_to_port() + @unsent() == (old self).unsent() + bytes[..result]

  count = min(bytes.size, @room())
  if count == 0 { return 0 }

  // If bytes were already waiting, an interrupt is on its way. Otherwise this saves one.
  was_empty = @outbox.size == 0
  @outbox.extend(bytes[..count])
  if was_empty { @serve(Uart.read_status()) }
  count
}

// `status` may be out of date, as long as nothing has been sent since it was read.
pub fn Sender.serve(edit self, status: u16) {
  require uart.unsent_count(status) <= uart.queue_size
  claim given_to_port() + @unsent() == (old self).unsent()

  count = min(@outbox.size, uart.queue_size - uart.unsent_count(status))
  for at in 0..count {
    invariant given_to_port() == @unsent()[..at]

    Uart.write_data(@outbox.item(at))
  }

  @outbox.discard(count)
}

// The bytes that have been accepted, and not yet given to the port.
pub spec fn Sender.unsent(self) -> [u8] { @outbox.items() }

// The bytes that this call has given to the port.
pub spec fn given_to_port() -> [u8] { Uart.write_data.calls.map(call => call.args.byte) }
