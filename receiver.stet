// Empties the port's receive queue into the inbox, and keeps the tuner and RTS up to date with it.
//
// The receiver never drops an entry. What doesn't fit in the inbox stays in the port, so the only
// losses are the port's own overruns, which the port flags where they happen.

import ./inbox { Event, Inbox, Received, events_of }
import ./rts { Rts }
import ./tuner { Batch, EntryCount, Level, Tuner }
import ./uart { Uart }

pub type Receiver<n> {
  pub readonly inbox: Inbox<n>,
  pub readonly tuner: Tuner,
  pub readonly rts: Rts,

  // Entries were left in the port for lack of room. Its interrupt has to be off until the caller
  // makes some, or the handler would run again and again, and the caller never would.
  pub readonly is_paused: Bool = false,

  // What the port held at opening, at a speed change or when a pause ended. It's the part of the
  // next batch that a late interrupt can't be blamed for.
  pub readonly backlog: EntryCount,

  // How many entries are left of a backlog that filled the port. An overrun that's flagged on one
  // of them may have happened while the interrupt was off.
  pub readonly excused: EntryCount = 0,
}
  claim if @is_paused { @inbox.room() == 0 }

pub fn Receiver.open(highest_level: Level, stop_mark: Size?, backlog: EntryCount) -> Receiver<n> {
  require n > 0
  claim result.inbox.unread() == [] and result.inbox.position == 0

  receiver = Receiver {
    inbox: Inbox<n>.new(),
    tuner: Tuner.new(highest_level),
    rts: Rts.new(stop_mark),
    backlog,
  }

  Uart.write_trigger(receiver.tuner.level)
  receiver
}

// Finishes opening, when all that's waiting in the port is the backlog.
pub fn Receiver.start_rts(edit self, has_speed: Bool) { @rts.start(has_speed, @backlog) }

// The interrupts that the receiver is waiting for.
pub fn Receiver.needed_causes(self) -> u8 {
  if @is_paused { 0 } else { uart.on_receive }
}

// Returns how many of the entries that `status` counts are still in the port.
pub fn Receiver.serve(edit self, status: u16) -> EntryCount {
  require uart.received_count(status) <= uart.queue_size
  claim @inbox.unread() == (old @inbox).unread() + taken_from_port()
  claim @inbox.position == old @inbox.position

  left_in_port = @take_batch(status)
  @rts.update(@places_taken(), left_in_port)
  left_in_port
}

// Takes all that fits if a batch is due, and returns how many entries it left in the port.
fn Receiver.take_batch(edit self, status: u16) -> EntryCount {
  require uart.received_count(status) <= uart.queue_size

  waiting = uart.received_count(status)
  is_due = waiting >= @tuner.level or (waiting > 0 and (status & uart.status_silence) != 0)
  if @is_paused or not is_due { return waiting }

  count = min(waiting, @inbox.room())
  marks = @fill_inbox(count)
  @tune(Batch {
    size: waiting,
    backlog: @backlog,
    before_silence: marks.before_silence,
    starts_burst: marks.starts_burst,
    overran: marks.overran or (count < waiting and may_have_overrun(waiting, @backlog)),
  })

  @is_paused = count < waiting
  @backlog = 0
  waiting - count
}

// An overrun is flagged on the newest entry of a full queue, so if that has to stay in the port
// there's no telling how late the handler is. But even a prompt one may find a long backlog full,
// so it only counts if enough came late to use up the spare places.
fn may_have_overrun(waiting: EntryCount, backlog: EntryCount) -> Bool {
  // The entry after a backlog may have been about to arrive, so that one isn't late.
  late_entries = waiting - (backlog + 1)
  waiting == uart.queue_size and late_entries >= tuner.spare_places
}

// Takes entries from the port, and keeps count of those whose overruns are excused.
fn Receiver.fill_inbox(edit self, count: Size) -> Marks {
  require count <= @inbox.room()

  if @backlog == uart.queue_size { @excused = uart.queue_size }
  marks = take_entries(edit @inbox, count, @excused)
  @excused = max(@excused - count, 0)
  marks
}

// What the flags on a batch's entries say. An overrun that's excused is left out.
type Marks {
  before_silence: Size = uart.queue_size,
  starts_burst: Bool = false,
  overran: Bool = false,
}

fn take_entries<n>(edit inbox: Inbox<n>, count: Size, excused: EntryCount) -> Marks {
  require count <= inbox.room()
  claim inbox.unread() == (old inbox).unread() + taken_from_port()
  claim inbox.position == old inbox.position and Uart.read_data.calls.size == count
  claim result.match_entries(excused)

  var marks = Marks {}
  for taken in 0..count {
    invariant inbox.room() == (old inbox).room() - taken and inbox.position == old inbox.position
    invariant inbox.unread() == (old inbox).unread() + taken_from_port()
    invariant Uart.read_data.calls.size == taken and marks.match_entries(excused)

    spec earlier = entries_taken()
    entry = Uart.read_data()
    prove entries_taken() == earlier + [entry]
    prove entries_taken()[..taken] == earlier
    inbox.push(entry)
    if (entry & uart.entry_starts_burst) != 0 {
      marks.starts_burst = true
      if taken > 0 { marks.before_silence = min(marks.before_silence, taken) }
    }

    if (entry & uart.entry_overrun) != 0 and taken >= excused { marks.overran = true }
  }

  marks
}

fn Receiver.tune(edit self, batch: Batch) {
  level = @tuner.level
  @tuner.observe(batch)
  if @tuner.level != level { Uart.write_trigger(@tuner.level) }
}

pub fn Receiver.note_new_speed(edit self, waiting: EntryCount) {
  // Delays are measured in bytes, so those seen at one speed are no guide to another.
  @tuner = Tuner.new(@tuner.highest_level)
  @backlog = waiting
  Uart.write_trigger(@tuner.level)
  @rts.note_new_speed(@places_taken(), waiting)
}

pub fn Receiver.read(edit self, edit buffer: [u8]) -> Received {
  received = @inbox.read(edit buffer)
  ends_pause = @is_paused and @inbox.room() > 0

  // The port is only worth a look if a pause ends, or if RTS would come on with nothing waiting.
  if not ends_pause and not @rts.should_come_on(@places_taken(), waiting: 0) { return received }

  waiting = uart.received_count(Uart.read_status())
  if ends_pause {
    @is_paused = false
    @backlog = waiting
  }

  @rts.turn_on_if_due(@places_taken(), waiting)
  received
}

fn Receiver.places_taken(self) -> Int { n - @inbox.room() }

// Nothing differs, unless it's RTS.
pub spec fn Receiver.is_same_but_for_rts(self, other: Receiver<n>) -> Bool {
  identical(@inbox, other.inbox)
    and identical(@tuner, other.tuner)
    and @is_paused == other.is_paused
    and @backlog == other.backlog
    and @excused == other.excused
    and @rts.stop_mark == other.rts.stop_mark
}

// The entries that this call has taken from the port.
spec fn entries_taken() -> [u16] { Uart.read_data.calls.map(call => call.result else 0) }

// What those entries mean.
pub spec fn taken_from_port() -> [Event] { events_of(entries_taken()) }

// One of those entries had this flag, not counting the first `skipped`.
pub spec fn took_flag(flag: u16, skipped: EntryCount) -> Bool {
  any at in skipped..Uart.read_data.calls.size {
    ((Uart.read_data.calls[at].result else 0) & flag) != 0
  }
}

// How many of those entries came before the first silence between two of them, or 16 if none did.
pub spec fn taken_before_silence() -> Int { count_before_silence(entries_taken()) }

spec fn count_before_silence(entries: [u16]) -> Int {
  claim 1 <= result <= 16

  if entries.size < 2 { return 16 }
  last = entries.size - 1
  follows_silence = (entries[last] & uart.entry_starts_burst) != 0
  min(count_before_silence(entries[..last]), if follows_silence { last } else { 16 })
}

spec fn Marks.match_entries(self, excused: EntryCount) -> Bool {
  @before_silence == taken_before_silence()
    and @starts_burst == took_flag(uart.entry_starts_burst, 0)
    and @overran == took_flag(uart.entry_overrun, excused)
}
