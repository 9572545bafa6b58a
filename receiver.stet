// Empties the port's receive queue into the inbox.
//
// The receiver never drops an entry. What doesn't fit in the inbox stays in the port, so the only
// losses are the port's own overruns, which the port flags where they happen.

import ./inbox { Event, Inbox, Received, events_of }
import ./tuner { Batch, Tuner }
import ./uart { Uart }

// The receiver is paused when entries were left in the port for lack of room. Its interrupt has to
// be off until the caller makes some, or the handler would run again and again, and the caller
// never would. It's then catching up, and the backlog that it finds says nothing about late
// interrupts.
pub type Flow = flowing | paused | catching_up

pub type Receiver<n> {
  pub readonly inbox: Inbox<n>,
  pub readonly tuner: Tuner,
  pub readonly flow: Flow,
}
  claim if @flow is :paused { @inbox.room() == 0 }

pub fn Receiver.open() -> Receiver<n> {
  require n > 0
  claim result.inbox.unread() == [] and result.inbox.position == 0

  // The port may have been filling up for a long time.
  receiver = Receiver { inbox: Inbox<n>.new(), tuner: Tuner.new(), flow: :catching_up }
  Uart.write_trigger(receiver.tuner.level)
  receiver
}

// The interrupts that the receiver is waiting for.
pub fn Receiver.needed_causes(self) -> u8 {
  if @flow is :paused { 0 } else { uart.on_receive }
}

pub fn Receiver.serve(edit self, status: u16) {
  require uart.received_count(status) <= uart.queue_size
  claim @inbox.unread() == (old @inbox).unread() + taken_from_port()
  claim @inbox.position == old @inbox.position

  waiting = uart.received_count(status)
  is_due = waiting >= @tuner.level or (waiting > 0 and (status & uart.status_silence) != 0)
  if @flow is :paused or not is_due { return }

  count = min(waiting, @inbox.room())
  flags = take_entries(edit @inbox, count)
  if @flow is :flowing {
    // An overrun is flagged on the newest entry of a full queue, so if that has to stay in the port
    // there's no telling how late this is.
    may_hide_overrun = waiting == uart.queue_size and count < waiting
    @tune(Batch {
      size: waiting,
      starts_burst: (flags & uart.entry_starts_burst) != 0,
      overran: (flags & uart.entry_overrun) != 0 or may_hide_overrun,
    })
  }

  @flow = if count < waiting { :paused } else { :flowing }
}

// Returns every flag that any of the entries had.
fn take_entries<n>(edit inbox: Inbox<n>, count: Size) -> u16 {
  require count <= inbox.room()
  claim inbox.unread() == (old inbox).unread() + taken_from_port()
  claim inbox.position == old inbox.position and Uart.read_data.calls.size == count
  claim records_flags(result)

  var flags: u16 = 0
  for taken in 0..count {
    invariant inbox.room() == (old inbox).room() - taken and inbox.position == old inbox.position
    invariant inbox.unread() == (old inbox).unread() + taken_from_port()
    invariant records_flags(flags)

    entry = Uart.read_data()
    inbox.push(entry)
    flags |= entry
  }

  flags
}

fn Receiver.tune(edit self, batch: Batch) {
  level = @tuner.level
  @tuner.observe(batch)
  if @tuner.level != level { Uart.write_trigger(@tuner.level) }
}

// Delays are measured in bytes, so those seen at one speed are no guide to another.
pub fn Receiver.restart_tuning(edit self) {
  @tuner = Tuner.new()
  Uart.write_trigger(@tuner.level)

  // The queue may already be past the new level.
  if @flow is :flowing { @flow = :catching_up }
}

pub fn Receiver.read(edit self, edit buffer: [u8]) -> Received {
  received = @inbox.read(edit buffer)
  if @flow is :paused and @inbox.room() > 0 { @flow = :catching_up }
  received
}

// The meaning of the entries that this call has taken from the port.
pub spec fn taken_from_port() -> [Event] {
  events_of(Uart.read_data.calls.map(call => call.result else 0))
}

// One of those entries had this flag.
pub spec fn took_flag(flag: u16) -> Bool {
  any Uart.read_data returned entry { (entry & flag) != 0 }
}

spec fn records_flags(flags: u16) -> Bool {
  ((flags & uart.entry_overrun) != 0) == took_flag(uart.entry_overrun)
    and ((flags & uart.entry_starts_burst) != 0) == took_flag(uart.entry_starts_burst)
}
