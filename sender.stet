// Keeps the port's send queue supplied with the caller's bytes, and changes speed between them.

import ./ring { Ring }
import ./uart { Divisor, Parity, Uart }

pub type Sender<n> {
  outbox: Ring<u8, n>,
  pub readonly parity: Parity,
  pub readonly obeys_cts: Bool,

  // CTS was off at the last try to give the port some of the outbox.
  pub readonly is_waiting_for_cts: Bool = false,

  // The speed that was last set, or none while opening is still waiting to set one.
  pub readonly divisor: Divisor? = none,

  // The speed to change to, once all that was accepted before it has been sent.
  pub readonly next_divisor: Divisor?,
}
  claim if @is_waiting_for_cts { @obeys_cts and @outbox.size > 0 }

  // A change is always to another speed, and one is waiting until the first has been set.
  claim @next_divisor != @divisor

pub fn Sender.new(first_divisor: Divisor, parity: Parity, obeys_cts: Bool) -> Sender<n> {
  require n > 0
  claim result.unsent() == []

  Sender { outbox: Ring<u8, n>.new(0), parity, obeys_cts, next_divisor: first_divisor }
}

// There's none while a speed change is waiting, since new bytes would go out at the old speed.
pub fn Sender.room(self) -> Size {
  if @next_divisor is none { @outbox.room() } else { 0 }
}

pub fn Sender.has_finished(self) -> Bool {
  @outbox.size == 0 and uart.is_done_sending(Uart.read_status())
}

// The interrupts that the sender is waiting for.
pub fn Sender.needed_causes(self) -> u8 {
  if @outbox.size > 0 {
    return if @is_waiting_for_cts { uart.on_cts } else { uart.on_send_room }
  }

  if @next_divisor is none { 0 } else { uart.on_send_done }
}

// Asking for the speed that's already set calls off any change.
pub fn Sender.request_speed(edit self, divisor: Divisor) {
  @next_divisor = if @divisor == divisor { none } else { divisor }
}

pub fn Sender.write(edit self, bytes: [u8]) -> Size {
  claim result == min(bytes.size, (old self).room())
  claim given_to_port() + @unsent() == (old self).unsent() + bytes[..result]

  count = min(bytes.size, @room())
  if count == 0 { return 0 }

  // If bytes were already waiting, an interrupt is on its way. Otherwise this saves one.
  was_empty = @outbox.size == 0
  @outbox.extend(bytes[..count])
  if was_empty { @refill(Uart.read_status()) }
  count
}

// Empties the outbox, and returns how many bytes it held.
pub fn Sender.cancel(edit self) -> Size {
  count = @outbox.size
  @is_waiting_for_cts = false
  @outbox.discard(count)
  count
}

// Gives the port more bytes, or else makes a speed change that's due, and returns whether it made
// one. `status` may be out of date, as long as nothing has been sent since it was read. This is
// inline because a call here slows the benchmark by a tenth.
pub inline fn Sender.serve(edit self, status: u16) -> Bool {
  require uart.unsent_count(status) <= uart.queue_size

  if @outbox.size > 0 {
    @refill(status)
  } else if @next_divisor is some(divisor) and uart.is_done_sending(status) {
    Uart.write_line(divisor, @parity)
    @divisor = divisor
    @next_divisor = none
    return true
  }

  false
}

fn Sender.refill(edit self, status: u16) {
  require uart.unsent_count(status) <= uart.queue_size, @outbox.size > 0
  claim given_to_port() + @unsent() == (old self).unsent()

  @is_waiting_for_cts = @obeys_cts and (status & uart.status_cts) == 0
  if @is_waiting_for_cts { return }

  count = min(@outbox.size, uart.queue_size - uart.unsent_count(status))
  for at in 0..count {
    invariant given_to_port() == @unsent()[..at]

    Uart.write_data(@outbox.item(at))
  }

  @outbox.discard(count)
}

// The bytes that have been accepted, and not yet given to the port.
pub spec fn Sender.unsent(self) -> [u8] { @outbox.items() }

// The bytes that this call has given to the port.
pub spec fn given_to_port() -> [u8] { Uart.write_data.calls.map(call => call.args.byte) }
