// A simulated port and the peer at the other end of its wire, for running firmware with no board.
// Time is counted in bits. The simulator panics if a driver breaks a rule of the data sheet.

pub module

import ./uart { Divisor, Parity, TriggerLevel, Uart, queue_size }

// What the peer can put on the wire.
pub type Frame = byte(u8) | bad_parity(u8) | bad_stop_bit(u8) | line_break

pub data Arrival { frame: Frame, was_lost: Bool }
pub data Departure { byte: u8, divisor: Divisor }

// A stretch of time on a wire, which is idle if it carries nothing.
type Stretch<T> { carries: T?, bits_left: Int }

pub type Simulator {
  pub readonly divisor: Divisor = 1,
  pub readonly parity: Parity = :no_parity,
  pub readonly trigger_level: TriggerLevel = 1,
  pub readonly is_rts_on: Bool = false,
  pub readonly is_cts_on: Bool = false,

  // What really happened on the two data wires, to compare with what a driver says.
  pub readonly arrivals: List<Arrival> = [],
  pub readonly departures: List<Departure> = [],

  // How many times a register has been read or written.
  pub readonly accesses: Int = 0,

  enabled: u8 = 0,
  stalls: Deque<Size> = Deque(),

  incoming: Deque<Stretch<Frame>> = Deque(),
  receive_queue: Deque<u16> = Deque(),
  idle_bits: Int = 0,
  is_between_bursts: Bool = true,
  has_silence: Bool = false,

  // How many frames the peer finishes after RTS goes off, or none if it ignores RTS.
  frames_to_stop: Size? = none,
  frames_left: Size = 0,
  is_mid_frame: Bool = false,

  send_queue: Deque<u8> = Deque(),
  outgoing: Stretch<u8> = Stretch { carries: none, bits_left: 0 },
} where receive_queue.size <= queue_size and send_queue.size <= queue_size

pub fn Simulator.new() -> Simulator { Simulator {} }

pub fn Simulator.frame_bits(self) -> Size {
  if @parity is :no_parity { 10 } else { 11 }
}

// Has the peer send a frame, straight after whatever it has been told to do already. Its length is
// fixed now, by the parity that the port has. So one that's queued before `open` sets a parity
// takes 10 bits, and not 11.
pub fn Simulator.peer_sends_frame(edit self, frame: Frame) {
  @incoming.push_back(Stretch { carries: frame, bits_left: @frame_bits() })
}

pub fn Simulator.peer_sends(edit self, bytes: [u8]) {
  for byte in bytes { @peer_sends_frame(:byte(byte)) }
}

pub fn Simulator.peer_pauses(edit self, bits: Size) {
  if bits > 0 {
    @incoming.push_back(Stretch { carries: none, bits_left: bits })
  }
}

// CTS starts off.
pub fn Simulator.peer_sets_cts(edit self, is_on: Bool) { @is_cts_on = is_on }

// From now on, the peer finishes this many frames each time that RTS goes off, counting any under
// way, and then waits for it to come on. It never cuts a frame short.
//
// If RTS is off already, the number only applies from the next time. After the first call the peer
// then starts no more frames, but after a later one it still sends what's left of the number that
// it had when RTS went off.
pub fn Simulator.peer_obeys_rts(edit self, after_frames: Size) { @frames_to_stop = after_frames }

// The byte whose frame begins with the next bit. To wire two ports together, have the other's peer
// send it.
pub fn Simulator.starting_byte(self) -> u8? {
  if @outgoing.carries is none { @send_queue.first() } else { none }
}

// Lets time pass just before a register access, as when a more urgent interrupt cuts in. Each call
// applies to one more of the accesses to come.
pub fn Simulator.stall_next_access(edit self, bits: Size) { @stalls.push_back(bits) }

pub fn Simulator.is_interrupting(self) -> Bool {
  var causes: u8 = 0
  if @receive_queue.size >= @trigger_level or @has_silence { causes |= uart.on_receive }
  if @send_queue.size <= uart.send_low_level { causes |= uart.on_send_room }
  if not @is_sending() { causes |= uart.on_send_done }
  if @is_cts_on { causes |= uart.on_cts }
  (causes & @enabled) != 0
}

// Nothing is on either wire or in either queue, and the peer has no more to do.
pub fn Simulator.is_quiet(self) -> Bool {
  @incoming.is_empty() and @receive_queue.is_empty() and not @is_sending()
}

pub fn Simulator.advance(edit self, bits: Size) {
  for _ in 0..bits {
    @receive_bit()
    @send_bit()
  }
}

fn Simulator.is_sending(self) -> Bool { @outgoing.carries is not none or @send_queue.size > 0 }

fn Simulator.is_peer_waiting(self) -> Bool {
  if @is_rts_on or @frames_to_stop is none or @frames_left > 0 or @is_mid_frame { return false }
  @incoming.first() is some(next) and next.carries is not none
}

fn Simulator.receive_bit(edit self) {
  next = if @is_peer_waiting() { none } else { @incoming.pop_front() }
  var stretch = next else Stretch<Frame> { carries: none, bits_left: 1 }
  stretch.bits_left -= 1
  if stretch.bits_left > 0 { @incoming.push_front(stretch) }

  if stretch.carries is some(frame) {
    @idle_bits = 0
    @is_mid_frame = stretch.bits_left > 0
    if not @is_mid_frame {
      @queue_frame(frame)
      if @frames_left > 0 { @frames_left -= 1 }
    }
  } else {
    @idle_bits += 1
    if @idle_bits >= uart.silence_frames * @frame_bits() {
      @is_between_bursts = true
      @has_silence = @receive_queue.size > 0
    }
  }
}

fn Simulator.queue_frame(edit self, frame: Frame) {
  was_lost = @receive_queue.size == queue_size
  @arrivals.push(Arrival { frame, was_lost })
  if was_lost {
    @receive_queue[queue_size - 1] |= uart.entry_overrun
  } else {
    burst_flag: u16 = if @is_between_bursts { uart.entry_starts_burst } else { 0 }
    @receive_queue.push_back(entry_for(frame) | burst_flag)
  }

  @is_between_bursts = false
}

fn entry_for(frame: Frame) -> u16 {
  match frame {
    :byte(byte) => u16(byte)
    :bad_parity(byte) => u16(byte) | uart.entry_parity_error
    :bad_stop_bit(byte) => u16(byte) | uart.entry_framing_error

    // A line that stays low has no stop bit either, and may seem to have the wrong parity.
    :line_break => uart.entry_break | uart.entry_framing_error | uart.entry_parity_error
  }
}

fn Simulator.send_bit(edit self) {
  if @outgoing.carries is none {
    @outgoing = Stretch { carries: @send_queue.pop_front(), bits_left: @frame_bits() }
  }

  byte = @outgoing.carries else return
  @outgoing.bits_left -= 1
  if @outgoing.bits_left == 0 {
    @departures.push(Departure { byte, divisor: @divisor })
    @outgoing.carries = none
  }
}

fn Simulator.begin_access(edit self) {
  @accesses += 1
  if @stalls.pop_front() is some(bits) { @advance(bits) }
}

pub Simulator is Uart {
  fn read_status(edit self) -> u16 {
    @begin_access()
    var status = u16(@receive_queue.size) | (u16(@send_queue.size) << 8)
    if @has_silence { status |= uart.status_silence }
    if @outgoing.carries is not none { status |= uart.status_shifting }
    if @is_cts_on { status |= uart.status_cts }
    status
  }

  fn read_data(edit self) -> u16 {
    @begin_access()
    entry = @receive_queue.pop_front() else panic("the receive queue was read while it was empty")
    if @receive_queue.is_empty() { @has_silence = false }
    entry
  }

  fn write_data(edit self, byte: u8) {
    @begin_access()
    if @send_queue.size == queue_size { panic("the send queue was written while it was full") }
    @send_queue.push_back(byte)
  }

  fn write_line(edit self, divisor: Divisor, parity: Parity) {
    // The tests rely on this panic to catch a byte that's ruined by a new speed.
    claim old @send_queue.size == 0 and old @outgoing.carries is none

    // This is checked before any stall, which could only help a driver that's too early.
    if @is_sending() { panic("the speed was changed while a byte was being sent") }
    @begin_access()
    @divisor = divisor
    @parity = parity
  }

  fn write_trigger(edit self, level: TriggerLevel) {
    @begin_access()
    @trigger_level = level
  }

  fn write_interrupts(edit self, causes: u8) {
    @begin_access()
    @enabled = causes
  }

  fn write_rts(edit self, is_on: Bool) {
    @begin_access()
    if @is_rts_on and not is_on and @frames_to_stop is some(frames) { @frames_left = frames }
    @is_rts_on = is_on
  }
}
