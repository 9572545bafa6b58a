// The terms for the driver's claims about moving bytes between its buffers and the port.

part of serialport

// Each unread byte or break takes up one place in the buffer, and an overrun takes none.
spec fn Driver.receive_room(self) -> Int {
  claim result == receive_size - frames_in(@unread())

  @receiver.inbox.room()
}

spec fn Driver.places_taken(self) -> Int { receive_size - @receive_room() }

// The whole queue, once it has reached its level or there's a silence.
spec fn Driver.entries_due(self, status: u16) -> Int {
  waiting = entries_waiting(status)
  if waiting >= @trigger_level() or shows_silence(status) { waiting } else { 0 }
}
