// The terms for the driver's claims about the speed.

part of serialport

spec fn is_reachable(settings: Settings, baud: u32) -> Bool {
  any candidate in 1..=65_535 {
    divisor.matches(settings.clock_hz, baud, settings.tolerance, candidate)
  }
}

spec fn is_best(settings: Settings, baud: u32, chosen: Divisor?) -> Bool {
  chosen is some(value)
    and divisor.matches(settings.clock_hz, baud, settings.tolerance, value)
    and divisor.is_closest(settings.clock_hz, baud, value)
    and divisor.wins_ties(settings.clock_hz, baud, value)
}

// The divisor that's waiting to be set, or else the one that was last set.
spec fn Driver.requested_divisor(self) -> Divisor? { @sender.next_divisor else @sender.divisor }

// This call looked at the port. If that was idle and no bytes were `held` for it, the call has set
// the speed, and the change is over. Otherwise the change is still waiting.
spec fn Driver.changed_speed_if_idle(self, held: [u8]) -> Bool {
  last Uart.read_status returned status
    and @is_changing_speed() == (held != [] or not shows_all_sent(status))
    and Uart.write_line.calls.size == if @is_changing_speed() { 0 } else { 1 }
}
