// Empties the port's receive queue into the inbox.
//
// The receiver never drops an entry. What doesn't fit in the inbox stays in the port, so the only
// losses are the port's own overruns, which the port flags where they happen.

import ./inbox { Event, Inbox, Received, events_of }
import ./uart { Uart }

pub type Receiver<n> {
  pub readonly inbox: Inbox<n>,

  // Entries were left in the port for lack of room. Its interrupt has to be off until the caller
  // makes some, or the handler would run again and again, and the caller never would.
  is_paused: Bool = false,
}

const trigger_level = 8

pub fn Receiver.open() -> Receiver<n> {
  require n > 0
  claim result.inbox.unread() == [] and result.inbox.position == 0

  Uart.write_trigger(trigger_level)
  Receiver { inbox: Inbox<n>.new() }
}

// The interrupts that the receiver is waiting for.
pub fn Receiver.needed_causes(self) -> u8 {
  if @is_paused { 0 } else { uart.on_receive }
}

pub fn Receiver.serve(edit self, status: u16) {
  claim @inbox.unread() == (old @inbox).unread() + taken_from_port()
  claim @inbox.position == old @inbox.position

  waiting = uart.received_count(status)
  is_due = waiting >= trigger_level or (status & uart.status_silence) != 0
  if @is_paused or not is_due { return }

  @is_paused = waiting > @inbox.room()
  take_entries(edit @inbox, min(waiting, @inbox.room()))
}

fn take_entries<n>(edit inbox: Inbox<n>, count: Size) {
  require count <= inbox.room()
  claim inbox.unread() == (old inbox).unread() + taken_from_port()
  claim inbox.position == old inbox.position

  for taken in 0..count {
    invariant inbox.room() == (old inbox).room() - taken and inbox.position == old inbox.position
    invariant inbox.unread() == (old inbox).unread() + taken_from_port()

    inbox.push(Uart.read_data())
  }
}

pub fn Receiver.read(edit self, edit buffer: [u8]) -> Received {
  received = @inbox.read(edit buffer)
  if @inbox.room() > 0 { @is_paused = false }
  received
}

// The meaning of the entries that this call has taken from the port.
pub spec fn taken_from_port() -> [Event] {
  events_of(Uart.read_data.calls.map(call => call.result else 0))
}
