// The terms for the driver's claims about moving bytes between its buffers and the port.

part of serialport

// Each unread byte or break takes up one place in the buffer, and an overrun takes none.
spec fn Driver.receive_room(self) -> Int {
  claim result == receive_size - frames_in(@unread())

  @receiver.inbox.room()
}

spec fn Driver.places_taken(self) -> Int { receive_size - @receive_room() }

// The whole queue, once it has reached its level or there's a silence.
spec fn Driver.entries_due(self, status: u16) -> Int {
  waiting = entries_waiting(status)
  if waiting >= @trigger_level() or shows_silence(status) { waiting } else { 0 }
}

spec fn Driver.moved_all_it_could(
  self,
  before: Driver<receive_size, send_size>,
  status: u16,
) -> Bool {
  send_room = if @may_send(status) { queue_places - bytes_queued(status) } else { 0 }
  Uart.read_data.calls.size == min(before.entries_due(status), before.receive_room())
    and given_to_port().size == min(before.unsent().size, send_room)
}

// Only entries that don't fit start a pause.
spec fn Driver.pauses_only_if_full(
  self,
  before: Driver<receive_size, send_size>,
  status: u16,
) -> Bool {
  @receiver.is_paused
    == (before.receiver.is_paused or before.entries_due(status) > before.receive_room())
}

// One free place is enough to end a pause, and what the port then holds is a backlog.
spec fn Driver.ends_pause_if_room(self, before: Driver<receive_size, send_size>) -> Bool {
  @receiver.is_paused == (before.receiver.is_paused and @receive_room() == 0)
    and if @receiver.is_paused == before.receiver.is_paused {
      @receiver.backlog == before.receiver.backlog
    } else {
      @has_counted_backlog()
    }
}
