// The terms for the driver's claims about RTS and CTS.

part of serialport

spec fn fits_allowance(settings: Settings, receive_size: Int) -> Bool {
  if settings.flow_control is some(flow) { 1 <= flow.allowance <= receive_size - 1 } else { true }
}

spec fn Driver.is_at_stop_mark(self) -> Bool {
  @settings.flow_control is some(flow) and @places_taken() >= receive_size - flow.allowance
}

// A speed has been set, and the buffer is down to half the stop mark.
spec fn Driver.may_release_peer(self) -> Bool {
  flow = @settings.flow_control else return false
  @sender.divisor is not none and 2 * @places_taken() <= receive_size - flow.allowance
}

// RTS is only on if a speed has been set, and the buffer could take more than the allowance.
spec fn Driver.is_ready_if_rts_is_on(self) -> Bool {
  flow = @settings.flow_control else return true
  @is_holding_peer_off() or (@sender.divisor is not none and @receive_room() > flow.allowance)
}

// Opening has turned RTS on if it set the speed and the port held nothing, and otherwise off.
spec fn Driver.has_set_first_rts(self) -> Bool {
  last Uart.read_status returned found
    and @is_holding_peer_off() == (entries_waiting(found) > 0 or @is_changing_speed())
    and last_rts_written() == not @is_holding_peer_off()
}

// RTS goes off at the stop mark. It comes on at half of it, if the call left nothing in the port.
spec fn Driver.follows_both_marks(
  self,
  before: Driver<receive_size, send_size>,
  status: u16,
) -> Bool {
  @is_holding_peer_off()
    == if before.is_holding_peer_off() {
      not @may_release_peer() or entries_left(status) > 0
    } else {
      @is_at_stop_mark()
    }
}

// If the peer could be let go, this call looked at the port, and turned RTS on unless that held
// entries. Otherwise it left RTS alone.
spec fn Driver.released_peer_if_clear(self, before: Driver<receive_size, send_size>) -> Bool {
  if before.is_holding_peer_off() and @may_release_peer() {
    last Uart.read_status returned found and @is_holding_peer_off() == (entries_waiting(found) > 0)
  } else {
    Uart.write_rts never called
  }
}

// CTS is on, or there's no flow control.
spec fn Driver.may_send(self, status: u16) -> Bool {
  @settings.flow_control is none or shows_cts(status)
}

spec fn Driver.waits_if_cts_is_off(self, status: u16) -> Bool {
  @is_waiting_for_cts() == (@unsent() != [] and not @may_send(status))
}
