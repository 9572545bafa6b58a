// The terms for the driver's claims about which interrupts are enabled.

part of serialport

// At least one of these is enabled.
spec fn Driver.has_enabled(self, interrupts: u8) -> Bool { (@causes & interrupts) != 0 }

// Just the interrupts that the driver is waiting for are enabled.
spec fn Driver.has_right_causes(self) -> Bool {
  receiving = if @receiver.is_paused { 0 } else { receive_interrupt }
  sending = if @is_waiting_for_cts() {
    cts_interrupt
  } else if @unsent() != [] {
    send_room_interrupt
  } else if @is_changing_speed() {
    idle_wire_interrupt
  } else {
    0
  }

  @causes == receiving + sending
}

// For whatever the driver could take, has to send or has to change, an interrupt is enabled.
spec fn Driver.leaves_nothing_waiting(self) -> Bool {
  (@receive_room() == 0 or @has_enabled(receive_interrupt))
    and if @is_waiting_for_cts() {
      @has_enabled(cts_interrupt)
    } else {
      (@unsent() == [] or @has_enabled(send_room_interrupt))
        and (not @is_changing_speed() or @has_enabled(send_room_interrupt | idle_wire_interrupt))
    }
}

// By the data sheet, a port that had this status would interrupt after what this call has done,
// even if no time had passed.
spec fn Driver.is_still_interrupted(self, status: u16) -> Bool {
  waiting = entries_left(status)
  queued = bytes_queued(status) + given_to_port().size
  (@has_enabled(receive_interrupt)
      and (waiting >= @trigger_level() or (waiting > 0 and shows_silence(status))))
    or (@has_enabled(send_room_interrupt) and queued <= send_low_mark)
    or (@has_enabled(idle_wire_interrupt) and queued == 0 and not shows_byte_on_wire(status))
    or (@has_enabled(cts_interrupt) and shows_cts(status))
}
