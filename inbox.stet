// Holds the entries that were taken from the port, and gives them to the caller as runs of intact
// bytes with the faults between them. An entry keeps its flags, so errors need no room of their own
// and can't be separated from their bytes.

import ./ring { Ring }
import ./uart

// A parity error or a framing error holds the spoiled byte as it was received.
pub type FaultKind = parity_error(u8) | framing_error(u8) | line_break | overrun

// `position` is the number of bytes, intact or spoiled, that were received before the fault.
pub data Fault { position: Int, kind: FaultKind }

// `bytes` holds the number of intact bytes that were put at the start of the caller's buffer.
pub type Received = nothing | bytes(Size) | fault(Fault)

pub type Inbox<n> {
  entries: Ring<u16, n>,
  pub readonly position: Int = 0,

  // The last entry that was read had a loss after it, which hasn't been reported yet.
  owes_overrun: Bool = false,
}

pub fn Inbox.new() -> Inbox<n> {
  require n > 0
  claim result.unread() == [] and result.position == 0

  Inbox { entries: Ring<u16, n>.new(0) }
}

pub fn Inbox.room(self) -> Size {
  claim result == n - @entries.items().size
  claim result == n - frames_in(@unread())

  proof one_frame_each(@entries.items())
  @entries.room()
}

pub fn Inbox.push(edit self, entry: u16) {
  require @room() > 0
  claim @unread() == (old self).unread() + events_in(entry)
  claim @position == old @position and @room() == (old self).room() - 1

  @entries.push(entry)
}

pub fn Inbox.read(edit self, edit buffer: [u8]) -> Received {
  claim (old self).unread() == reported(result, buffer) + @unread()
  claim (result is :nothing) == ((old self).unread() == [])
  claim (result is :bytes(_)) == ((old self).unread().first() is some(:intact(_)))
  claim if result is :bytes(count) { count <= buffer.size and (count > 0 or buffer.is_empty()) }
  claim if result is :fault(fault) { fault.position == old @position }
  claim @position == old @position + bytes_in(result)

  position = @position
  if @owes_overrun {
    @owes_overrun = false
    return :fault(Fault { position, kind: :overrun })
  }

  if @entries.size == 0 { return :nothing }
  entry = @entries.item(0)
  proof first_event(@entries.items())
  if (entry & spoiled) == 0 { return :bytes(@read_run(edit buffer)) }

  kind = fault_in(entry)
  @entries.discard(1)
  @owes_overrun = (entry & uart.entry_overrun) != 0
  if kind is not :line_break { @position += 1 }
  :fault(Fault { position, kind })
}

const spoiled = uart.entry_parity_error | uart.entry_framing_error | uart.entry_break

// Moves intact bytes to the buffer, up to the next fault, and returns how many.
fn Inbox.read_run(edit self, edit buffer: [u8]) -> Size {
  proved require not @owes_overrun and @entries.size > 0 and (@entries.item(0) & spoiled) == 0
  claim (old self).unread() == all_intact(buffer[..result]) + @unread()
  claim result <= buffer.size and (result > 0 or buffer.is_empty())
  claim @position == old @position + result

  spec entries = @entries.items()
  limit = min(buffer.size, @entries.size)
  var count = 0, is_before_loss = false
  while count < limit and not is_before_loss {
    invariant events_of(entries[..count]) == all_intact(buffer[..count]) + owed(is_before_loss)

    entry = @entries.item(count)
    if (entry & spoiled) != 0 { break }
    buffer[count] = u8(entry & 0xff)
    is_before_loss = (entry & uart.entry_overrun) != 0
    count += 1
  }

  proof events_split(entries, count)
  @entries.discard(count)
  @owes_overrun = is_before_loss
  @position = @position.checked_add(count) else panic("no port receives 2^63 bytes")
  count
}

fn fault_in(entry: u16) -> FaultKind {
  if (entry & uart.entry_break) != 0 { return :line_break }
  byte = u8(entry & 0xff)
  if (entry & uart.entry_framing_error) != 0 { :framing_error(byte) } else { :parity_error(byte) }
}

// The claims describe all that's received as one list of events.
pub type Event = intact(u8) | fault(FaultKind)

// What an entry means, by the data sheet.
pub spec fn events_in(entry: u16) -> [Event] {
  byte = u8(entry & 0xff)
  event: Event = if (entry & uart.entry_break) != 0 {
    :fault(:line_break)
  } else if (entry & uart.entry_framing_error) != 0 {
    :fault(:framing_error(byte))
  } else if (entry & uart.entry_parity_error) != 0 {
    :fault(:parity_error(byte))
  } else {
    :intact(byte)
  }

  if (entry & uart.entry_overrun) != 0 { [event, :fault(:overrun)] } else { [event] }
}

pub spec fn events_of(entries: [u16]) -> [Event] { entries.flat_map(entry => events_in(entry)) }

// What the caller has yet to be told.
pub spec fn Inbox.unread(self) -> [Event] { owed(@owes_overrun) + events_of(@entries.items()) }

// How many of the events came from a frame on the wire.
pub spec fn frames_in(events: [Event]) -> Int {
  events.count(event => event is not :fault(:overrun))
}

spec fn owed(owes_overrun: Bool) -> [Event] {
  if owes_overrun { [:fault(:overrun)] } else { [] }
}

spec fn all_intact(bytes: [u8]) -> [Event] { bytes.map(byte => Event.intact(byte)) }

// What one read told the caller.
pub spec fn reported(received: Received, buffer: [u8]) -> [Event] {
  match received {
    :nothing => []
    :bytes(count) => all_intact(buffer[..min(count, buffer.size)])
    :fault(fault) => [:fault(fault.kind)]
  }
}

// How many positions that took up.
pub spec fn bytes_in(received: Received) -> Int {
  match received {
    :nothing => 0
    :bytes(count) => count
    :fault(fault) => if fault.kind is :line_break | :overrun { 0 } else { 1 }
  }
}

proof fn events_split(entries: [u16], at: Int) {
  require 0 <= at <= entries.size
  claim events_of(entries) == events_of(entries[..at]) + events_of(entries[at..])
}

proof fn one_frame_each(entries: [u16]) { claim frames_in(events_of(entries)) == entries.size }

proof fn first_event(entries: [u16]) {
  require entries.size > 0
  claim events_of(entries) == events_in(entries[0]) + events_of(entries[1..])
  claim events_of(entries).first() == events_in(entries[0]).first()
}
