// The terms for the driver's claims about the trigger level.

part of serialport

// The entries whose overruns are put down to the reader: those of a backlog that filled the port.
spec fn Driver.excused(self) -> EntryCount {
  if @receiver.backlog == queue_places { queue_places } else { @receiver.excused }
}

// How many bytes late this call is known to be, if the port held `found` entries.
spec fn Driver.lateness(self, found: Int) -> Int {
  @receiver.tuner.lateness(found, @receiver.backlog, taken_before_silence())
}

// A late interrupt lowers the trigger level, even if the buffer has no room for what it finds.
spec fn Driver.leaves_room_for_delay(
  self,
  before: Driver<receive_size, send_size>,
  status: u16,
) -> Bool {
  before.receiver.is_paused
    or leaves_room(before.lateness(entries_waiting(status)), @trigger_level())
}

// Every batch is learned from, and nothing else is. A backlog only applies to one of them.
spec fn Driver.is_tuned(self, before: Driver<receive_size, send_size>, status: u16) -> Bool {
  due = before.entries_due(status)
  tuner = @receiver.tuner
  backlog = before.receiver.backlog
  overran = took_flag(uart.entry_overrun, before.excused())
    or (due == queue_places and before.receive_room() < queue_places and backlog <= 13)

  if due > 0 and not before.receiver.is_paused {
    @receiver.backlog == 0
      and @receiver.excused == max(before.excused() - Uart.read_data.calls.size, 0)
      and tuner.has_learned(before.receiver.tuner, before.lateness(due), backlog, overran)
      and tuner.level <= tuner.ceiling()
      and if backlog > 0 {
        tuner.level == min(before.trigger_level(), tuner.ceiling())
      } else {
        took_flag(uart.entry_starts_burst, 0)
          or tuner.level == min(before.trigger_level() + 1, tuner.ceiling())
      }
  } else {
    @receiver.is_same_but_for_rts(before.receiver)
  }
}

// It's back at the safest level, remembers no delays, and won't take what's waiting for one.
spec fn Driver.has_fresh_tuning(self) -> Bool {
  @trigger_level() == 1
    and identical(@receiver.tuner, Tuner.new(@settings.highest_level))
    and @has_counted_backlog()
}

// The backlog is just the entries that this call has seen in the port, and left there.
spec fn Driver.has_counted_backlog(self) -> Bool {
  last Uart.read_status returned status and @receiver.backlog == entries_left(status)
}
