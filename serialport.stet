// An interrupt-driven driver for the serial port that uart.stet describes. It never allocates and
// never waits.
//
// Each call begins with its claims, and the terms that they use are in claims/, by topic.

pub module

must only panic explicitly

part claims/flow_control, claims/interrupts, claims/speed, claims/transfer, claims/tuning

import ./claims/registers {
  bytes_queued, cts_interrupt, entries_left, entries_waiting, has_send_room, idle_wire_interrupt,
  is_wire_idle, last_causes_written, last_divisor_written, last_rts_written, last_trigger_written,
  queue_places, receive_interrupt, send_low_mark, send_room_interrupt, shows_all_sent,
  shows_byte_on_wire, shows_cts, shows_silence, wrote_no_settings,
}
import ./divisor { Divisor }
import ./inbox { bytes_in, frames_in, reported }
import ./receiver { Receiver, taken_before_silence, taken_from_port, took_flag }
import ./sender { Sender, given_to_port }
import ./tuner { EntryCount, Tuner, leaves_room }
import ./uart { Parity, Uart }

// Each of these claims that it only changes speed when the wire is idle.
claim never uses Uart.write_line except [
  Driver.open,
  Driver.on_interrupt,
  Driver.cancel_sending,
  Driver.set_speed,
]

pub type Hertz = divisor.Hertz
pub type Tolerance = divisor.Tolerance
pub type Level = tuner.Level
pub type Received = inbox.Received
pub type Fault = inbox.Fault
pub type FaultKind = inbox.FaultKind
pub type Event = inbox.Event

pub data Settings {
  clock_hz: Hertz,
  parity: Parity = :no_parity,

  // The default is 2%, which leaves the peer as much again before bits are misread.
  tolerance: Tolerance = 200,

  // The trigger level never goes above this. The delays that the driver sees fade, so if you know
  // how many bytes late an interrupt can be, choose 14 less that.
  highest_level: Level = tuner.max_level,

  // Without it, the driver ignores CTS and never touches RTS.
  flow_control: FlowControl? = none,
}

pub data FlowControl {
  // The most frames that the peer may finish after RTS goes off, from 1 to one less than the
  // receive buffer's size. The default suits a port like this one: a full queue, and one on the
  // wire.
  allowance: Int = uart.queue_size + 1,
}

pub data UnreachableSpeed { baud: u32 }

UnreachableSpeed is Shown {
  fn text(self) -> Text { "no divisor gives {@baud} baud within tolerance" }
}

pub data InvalidAllowance { allowance: Int, largest: Int }

InvalidAllowance is Shown {
  fn text(self) -> Text { "an allowance of {@allowance} isn't from 1 to {@largest}" }
}

// A driver, with the sizes of its two buffers. It's unique, since a copy would repeat their bytes.
//
// One call has to finish before the next begins, so mask the port's interrupt in the processor
// around the calls that are made outside its handler.
pub unique type Driver<receive_size, send_size> {
  settings: Settings,
  receiver: Receiver<receive_size>,
  sender: Sender<send_size>,

  // What the interrupt register holds, which saves writing it when nothing has changed.
  causes: u8 = 0,
}
  // The settings are those that were given to `open`, and each part of the driver follows them.
  claim every pub method { @settings == old @settings }
  claim @sender.parity == @settings.parity
  claim @sender.obeys_cts == (@settings.flow_control is not none)
  claim @receiver.tuner.highest_level == @settings.highest_level
  claim if @settings.flow_control is some(flow) {
    @receiver.rts.stop_mark is some(mark) and mark == receive_size - flow.allowance and mark > 0
  } else {
    @receiver.rts.stop_mark is none
  }

  // What the driver remembers and reports of the port is what it last wrote there.
  claim every pub method {
    @sender.divisor == (last_divisor_written() else old @sender.divisor)
  }
  claim @receiver.rts.has_speed == (@sender.divisor is not none)
  claim every pub method { @causes == (last_causes_written() else old @causes) }
  claim every pub method {
    @trigger_level() == (last_trigger_written() else (old self).trigger_level())
  }
  claim every pub method {
    @is_holding_peer_off() != (last_rts_written() else (not (old self).is_holding_peer_off()))
  }

  // Nothing is left stuck, since an interrupt is enabled for whatever the driver is waiting for.
  claim every pub method {
    if (old self).has_right_causes() { @has_right_causes() and @leaves_nothing_waiting() }
  }

  // A speed change is always to another speed, and keeps the parity.
  claim every pub method {
    before Uart.write_line(chosen, _) { chosen != old @sender.divisor }
  }
  claim every pub method {
    before Uart.write_line(_, parity) { parity == old @settings.parity }
  }

  // The trigger level is never above the highest that the caller chose.
  claim @trigger_level() <= @settings.highest_level
  claim every pub method {
    before Uart.write_trigger(level) { level <= old @settings.highest_level }
  }

  // The port is only given a byte if it has room, and with flow control, if CTS is on.
  claim every pub method {
    before Uart.write_data(_) { has_send_room() }
  }
  claim every pub method {
    before Uart.write_data(_) {
      last Uart.read_status returned found and (old self).may_send(found)
    }
  }

  // RTS is never touched without flow control, and is set at most once in a call.
  claim every pub method {
    before Uart.write_rts(_) {
      old @settings.flow_control is not none and not Uart.write_rts called
    }
  }

  // The peer is only told to send once there's a speed, and room for more than its allowance.
  claim every pub method {
    before Uart.write_rts(is_on) {
      if is_on { old @sender.divisor is not none or Uart.write_line called }
    }
  }
  claim every pub method {
    if (old self).is_ready_if_rts_is_on() { @is_ready_if_rts_is_on() }
  }

// Takes over the port. Whatever it has already received will be delivered, and whatever it's still
// sending, as a boot loader may have left it, is finished before the speed is set. With flow
// control, the peer is held off until then.
pub fn Driver.open(settings: Settings, baud: u32) -> Driver<receive_size, send_size>
    fails UnreachableSpeed | InvalidAllowance uses Uart {
  // One interrupt can move a whole hardware queue, so an empty buffer has to have room for that.
  require receive_size >= uart.queue_size, send_size >= uart.queue_size

  // It only refuses a speed or an allowance that won't do, and then hasn't touched the port.
  claim succeeds == (is_reachable(settings, baud) and fits_allowance(settings, receive_size))
  claim if fails { wrote_no_settings() and Uart.read_status never called }

  // The new driver holds nothing, and has moved no bytes.
  claim if succeeds { result.settings == settings and result.position() == 0 }
  claim if succeeds { result.unread() == [] and result.unsent() == [] }
  claim Uart.read_data never called and Uart.write_data never called

  // The best speed is set at once if the wire is idle, and otherwise waits.
  claim if succeeds { is_best(settings, baud, result.requested_divisor()) }
  claim if succeeds { result.changed_speed_if_idle([]) }
  claim if succeeds { result.sender.divisor == last_divisor_written() }
  claim before Uart.write_line(chosen, _) { is_wire_idle() and is_best(settings, baud, chosen) }
  claim before Uart.write_line(_, parity) { parity == settings.parity }

  // Tuning starts at the safest level, and an interrupt is enabled for whatever is waiting.
  claim if succeeds { result.has_fresh_tuning() and result.receiver.excused == 0 }
  claim if succeeds {
    last_trigger_written() == 1 and last_causes_written() == result.causes
  }

  claim before Uart.write_trigger(level) { level <= settings.highest_level }
  claim if succeeds {
    result.has_right_causes() and result.leaves_nothing_waiting()
  }

  // RTS is only set with flow control, and only comes on after the speed.
  claim before Uart.write_rts(is_on) {
    if is_on { Uart.write_line called }
  }

  claim if succeeds and settings.flow_control is not none {
    result.has_set_first_rts() and result.is_ready_if_rts_is_on()
  } else {
    Uart.write_rts never called
  }

  chosen = divisor_for(settings, baud)
  stop_mark = stop_mark_for(settings, receive_size)
  status = Uart.read_status()
  waiting = uart.received_count(status)
  var driver = Driver {
    settings,
    receiver: Receiver<receive_size>.open(settings.highest_level, stop_mark, waiting),
    sender: Sender<send_size>.new(
      chosen,
      settings.parity,
      obeys_cts: settings.flow_control is not none,
    ),
  }

  has_speed = driver.sender.serve(status)
  driver.causes = needed_causes(driver.receiver, driver.sender)
  Uart.write_interrupts(driver.causes)

  // This comes last, since the peer may start to send at once.
  driver.receiver.start_rts(has_speed)
  driver
}

// Call this from the port's interrupt handler. A call with nothing to do is harmless.
pub fn Driver.on_interrupt(edit self) uses Uart {
  claim terminates
  claim Uart.read_status.calls.size == 1

  // It moves all that it can in both directions, in order, and no more than the port's queues
  // allow.
  claim @unread() == (old self).unread() + taken_from_port()
  claim @position() == (old self).position()
  claim given_to_port() + @unsent() == (old self).unsent()
  claim every Uart.read_status returned found { @moved_all_it_could(old self, found) }
  claim every Uart.read_status returned found { @pauses_only_if_full(old self, found) }

  // It makes a speed change that's waiting, once there's nothing left to send.
  claim @requested_divisor() == (old self).requested_divisor()
  claim before Uart.write_line(chosen, _) {
    is_wire_idle() and (old self).unsent() == [] and chosen == old @sender.next_divisor
  }

  claim if (old self).is_changing_speed() {
    @changed_speed_if_idle((old self).unsent())
  } else {
    not @is_changing_speed()
  }

  // It learns from what it finds, unless a new speed starts the tuning afresh.
  claim every Uart.read_status returned found { @leaves_room_for_delay(old self, found) }
  claim @receiver.excused <= max((old self).excused() - Uart.read_data.calls.size, 0)
  claim if Uart.write_line never called {
    last Uart.read_status returned found and @is_tuned(old self, found)
  } else {
    @has_fresh_tuning()
  }

  // It doesn't starve the caller. Only a new speed, by lowering the level, can bring it right back.
  claim if Uart.write_line never called {
    every Uart.read_status returned found { not @is_still_interrupted(found) }
  }

  // It keeps to flow control in both directions.
  claim every Uart.read_status returned found { @follows_both_marks(old self, found) }
  claim every Uart.read_status returned found { @waits_if_cts_is_off(found) }

  status = Uart.read_status()
  left_in_port = @receiver.serve(status)
  @send_or_change_speed(status, left_in_port)
  @update_causes()
}

// Returns what comes next: a run of intact bytes, which it puts in `buffer`, or else one fault.
// Call it until it returns `:nothing`, with a buffer that isn't empty.
pub fn Driver.read(edit self, edit buffer: [u8]) -> Received uses Uart {
  claim (old self).unread() == reported(result, buffer) + @unread()
  claim (result is :nothing) == ((old self).unread() == [])
  claim (result is :bytes(_)) == ((old self).unread().first() is some(:intact(_)))
  claim if result is :bytes(count) { count <= buffer.size and (count > 0 or buffer.is_empty()) }
  claim if result is :fault(fault) { fault.position == (old self).position() }
  claim @position() == (old self).position() + bytes_in(result)

  // It moves no bytes to or from the port, and only looks at it to end a pause or let the peer
  // send.
  claim Uart.read_data never called and Uart.write_data never called
  claim identical(@sender, old @sender) and identical(@receiver.tuner, old @receiver.tuner)
  claim @receiver.excused == old @receiver.excused
  claim @ends_pause_if_room(old self)
  claim Uart.read_status.calls.size <= 1
  claim if @receiver.is_paused == old @receiver.is_paused and not (old self).is_holding_peer_off() {
    Uart.read_status never called
  }

  // Once there's a speed and room, the peer only has to wait for entries that this call saw.
  claim @released_peer_if_clear(old self)
  claim if @is_holding_peer_off() and @sender.divisor is not none and @unread() == [] {
    last Uart.read_status returned found
      and entries_waiting(found) > 0
      and @has_enabled(receive_interrupt)
  }

  received = @receiver.read(edit buffer)
  @update_causes()
  received
}

// Accepts as many of the bytes as there's room for, and returns how many that was.
pub fn Driver.write(edit self, bytes: [u8]) -> Size uses Uart {
  spec room = if (old self).is_changing_speed() { 0 } else { send_size - (old self).unsent().size }

  claim result == min(bytes.size, room)
  claim given_to_port() + @unsent() == (old self).unsent() + bytes[..result]

  // It leaves receiving, RTS and the speed alone.
  claim Uart.read_data never called and identical(@receiver, old @receiver)
  claim Uart.write_rts never called
  claim @sender.next_divisor == old @sender.next_divisor

  // Only a look at CTS starts or ends a wait for it.
  claim every Uart.read_status returned found { @waits_if_cts_is_off(found) }
  claim if Uart.read_status never called {
    @is_waiting_for_cts() == (old self).is_waiting_for_cts()
  }

  count = @sender.write(bytes)
  @update_causes()
  count
}

// Throws away the bytes that have been accepted and not yet given to the port, and returns how many
// that was. Those in the port can't be called back, so up to 17 may still finish. A speed change
// that's waiting isn't called off, and is made at once if the wire is idle.
pub fn Driver.cancel_sending(edit self) -> Size uses Uart {
  claim result == (old self).unsent().size

  // No cancelled byte is given to the port, or kept for a later call to give.
  claim Uart.write_data never called and @unsent() == []

  // Nor is there an interrupt for room to send or for CTS.
  claim not @is_waiting_for_cts() and not @has_enabled(send_room_interrupt | cts_interrupt)

  claim @requested_divisor() == (old self).requested_divisor()
  claim before Uart.write_line(chosen, _) { is_wire_idle() and chosen == old @sender.next_divisor }
  claim if (old self).is_changing_speed() { @changed_speed_if_idle([]) }
  claim @only_told_receiver_of_new_speed(old self)

  count = @sender.cancel()

  // If this were left to an interrupt, a `write` that came first would be refused.
  if @is_changing_speed() { @try_new_speed() }
  @update_causes()
  count
}

// Changes to the closest speed that the clock allows. Bytes that have already been accepted are
// sent at the old speed first, and `write` accepts no more until they have been. If an earlier
// change is still waiting, this one replaces it. Asking for the speed that the driver last set
// isn't a change, and just calls off one that's waiting.
pub fn Driver.set_speed(edit self, baud: u32) fails UnreachableSpeed uses Uart {
  claim fails == not is_reachable(@settings, baud)
  claim if fails { identical(self, old self) and wrote_no_settings() }
  claim if succeeds { is_best(@settings, baud, @requested_divisor()) }
  claim if succeeds {
    if @requested_divisor() == old @sender.divisor {
      not @is_changing_speed() and Uart.write_line never called
    } else {
      @changed_speed_if_idle((old self).unsent())
    }
  }

  claim before Uart.write_line(chosen, _) {
    is_wire_idle() and (old self).unsent() == [] and is_best(old @settings, baud, chosen)
  }

  claim given_to_port() + @unsent() == (old self).unsent()
  claim every Uart.read_status returned found { @waits_if_cts_is_off(found) }
  claim @only_told_receiver_of_new_speed(old self)

  @sender.request_speed(divisor_for(@settings, baud))
  @try_new_speed()
  @update_causes()
}

// The driver holds no bytes to send, the port's queue is empty and no byte is leaving the wire. So
// it's safe to sleep or reset. That covers bytes that the port had before `open`.
pub fn Driver.has_finished_sending(self) -> Bool uses Uart {
  claim result == (@unsent() == [] and is_wire_idle())
  claim if @unsent() == [] { Uart.read_status called }
  claim never uses Uart except [Uart.read_status]

  @sender.has_finished()
}

// A speed change is waiting for bytes to leave, and `write` accepts none until it has been made.
pub fn Driver.is_changing_speed(self) -> Bool { @sender.next_divisor is not none }

// The driver has turned RTS off, to make the peer wait.
pub fn Driver.is_holding_peer_off(self) -> Bool { @receiver.rts.is_holding_peer_off }

// The driver has bytes to send, and found CTS off when it last tried to give them to the port.
pub fn Driver.is_waiting_for_cts(self) -> Bool { @sender.is_waiting_for_cts }

// How many bytes `write` would accept now.
pub fn Driver.send_room(self) -> Size {
  claim result == if @is_changing_speed() { 0 } else { send_size - @unsent().size }

  @sender.room()
}

// The position of the next byte to be read, counting intact and spoiled bytes from 0.
pub fn Driver.position(self) -> Int { @receiver.inbox.position }

// How many bytes the port collects before it interrupts, unless a silence comes first.
pub fn Driver.trigger_level(self) -> Int { @receiver.tuner.level }

// The bytes and faults that have been taken from the port, and not yet read.
pub spec fn Driver.unread(self) -> [Event] { @receiver.inbox.unread() }

// The bytes that `write` has accepted, and that haven't yet been given to the port.
pub spec fn Driver.unsent(self) -> [u8] { @sender.unsent() }

fn divisor_for(settings: Settings, baud: u32) -> Divisor {
  divisor.choose(settings.clock_hz, baud, settings.tolerance) else fail UnreachableSpeed { baud }
}

fn stop_mark_for(settings: Settings, receive_size: Size) -> Size? {
  allowance = (try settings.flow_control).allowance
  largest = receive_size - 1
  if allowance < 1 or allowance > largest { fail InvalidAllowance { allowance, largest } }
  receive_size - allowance
}

// Does for the sender what an interrupt would, so that a change needn't wait for one.
fn Driver.try_new_speed(edit self) {
  status = Uart.read_status()
  @send_or_change_speed(status, uart.received_count(status))
}

// `waiting` is the number of entries in the port, which are a backlog if the speed changes.
fn Driver.send_or_change_speed(edit self, status: u16, waiting: EntryCount) {
  require uart.unsent_count(status) <= uart.queue_size

  has_new_speed = @sender.serve(status)
  if has_new_speed { @receiver.note_new_speed(waiting) }
}

// This takes the two parts, since `open` needs it before the whole driver keeps its claims.
fn needed_causes<receive_size, send_size>(
  receiver: Receiver<receive_size>,
  sender: Sender<send_size>,
) -> u8 {
  receiver.needed_causes() | sender.needed_causes()
}

fn Driver.update_causes(edit self) {
  claim @has_right_causes()

  causes = needed_causes(@receiver, @sender)
  if causes != @causes {
    Uart.write_interrupts(causes)
    @causes = causes
  }
}
