// The terms for the driver's claims about the speed.

part of serialport

spec fn is_reachable(settings: Settings, baud: u32) -> Bool {
  any candidate in 1..=65_535 {
    divisor.matches(settings.clock_hz, baud, settings.tolerance, candidate)
  }
}

spec fn is_best(settings: Settings, baud: u32, chosen: Divisor?) -> Bool {
  chosen is some(value)
    and divisor.matches(settings.clock_hz, baud, settings.tolerance, value)
    and divisor.is_closest(settings.clock_hz, baud, value)
    and divisor.wins_ties(settings.clock_hz, baud, value)
}

// The divisor that's waiting to be set, or else the one that was last set.
spec fn Driver.requested_divisor(self) -> Divisor? { @sender.next_divisor else @sender.divisor }

// This call looked at the port. If that was idle and no bytes were `held` for it, the call has set
// the speed, and the change is over. Otherwise the change is still waiting.
spec fn Driver.changed_speed_if_idle(self, held: [u8]) -> Bool {
  last Uart.read_status returned status
    and @is_changing_speed() == (held != [] or not shows_all_sent(status))
    and Uart.write_line.calls.size == if @is_changing_speed() { 0 } else { 1 }
}

// What has been received is as it was. A new speed starts the tuning afresh, and only the first
// turns RTS on, by the usual rule. With no new speed, nothing about the receiver changes.
spec fn Driver.only_told_receiver_of_new_speed(
  self,
  before: Driver<receive_size, send_size>,
) -> Bool {
  Uart.read_data never called
    and @unread() == before.unread()
    and @position() == before.position()
    and @receiver.excused == before.receiver.excused
    and (if before.sender.divisor is none {
      @released_peer_if_clear(before)
    } else {
      Uart.write_rts never called
    })
    and if Uart.write_line.calls.size > 0 {
      @has_fresh_tuning() and @receiver.is_paused == before.receiver.is_paused
    } else {
      identical(@receiver, before.receiver)
    }
}
