// A board for the tests: a driver, a simulated port, and a processor that may be slow to respond.

import serialport { Driver, Event, FlowControl, Settings }
import ../simulator { Departure, Simulator }
import ../uart { Uart }

pub const settings = Settings { clock_hz: 1_843_200 }
pub const flow_settings = Settings { ..settings, flow_control: FlowControl {} }
pub const buffer_size = 32

// One byte or fault, and its position.
pub data Report { position: Int, event: Event }

// Most tests use small buffers, which are easy to fill.
pub type Board = SizedBoard<buffer_size>
pub type LargeBoard = SizedBoard<256>

pub type SizedBoard<n> {
  pub uart: Simulator,
  pub driver: Driver<n, n>,

  // How many bits' time an interrupt waits before it's served.
  pub latency: Size = 0,
  pub interrupts: Int = 0,
  pub elapsed_bits: Int = 0,
  pub reports: List<Report> = [],

  // The highest trigger level that the port has had as time passed.
  pub peak_level: Int = 0,
  waited: Int = 0,
}

pub fn SizedBoard.new(chosen: Settings = settings) -> SizedBoard<n> {
  SizedBoard<n>.with_port(Simulator.new(), chosen)
}

pub fn SizedBoard.with_port(take port: Simulator, chosen: Settings = settings) -> SizedBoard<n> {
  var simulator = port
  driver = with Uart = edit simulator {
    Driver<n, n>.open(chosen, 115_200) catch _ { panic("the clock divides exactly") }
  }

  SizedBoard { uart: simulator, driver }
}

// Serves interrupts for a time, in which the application does nothing.
pub fn SizedBoard.run(edit self, bits: Size) {
  for _ in 0..bits {
    @uart.advance(1)
    @elapsed_bits += 1
    @peak_level = max(@peak_level, @uart.trigger_level)
    @waited = if @uart.is_interrupting() { @waited + 1 } else { 0 }
    if @waited > @latency { @interrupt() }
  }
}

pub fn SizedBoard.interrupt(edit self) {
  with Uart = edit @uart { @driver.on_interrupt() }
  @interrupts += 1
  @waited = 0
}

// Reads once into a buffer of that size, and returns false if there was nothing to read.
pub fn SizedBoard.read(edit self, size: Size) -> Bool {
  var buffer = List.filled(size, u8(0))
  position = @driver.position()
  received = with Uart = edit @uart { @driver.read(edit buffer) }
  match received {
    :nothing => return false
    :bytes(count) => for at, byte in buffer[..count] {
      @reports.push(Report { position: position + at, event: :intact(byte) })
    }
    :fault(fault) => @reports.push(Report { position: fault.position, event: :fault(fault.kind) })
  }

  true
}

pub fn SizedBoard.write(edit self, bytes: [u8]) -> Size {
  with Uart = edit @uart { @driver.write(bytes) }
}

// Writes all of the bytes, waiting for room if it has to.
pub fn SizedBoard.write_all(edit self, bytes: [u8]) {
  var written = @write(bytes)
  while written < bytes.size {
    @run(1)
    written += @write(bytes[written..])
  }
}

pub fn SizedBoard.cancel_sending(edit self) -> Size {
  with Uart = edit @uart { @driver.cancel_sending() }
}

pub fn SizedBoard.has_finished_sending(edit self) -> Bool {
  with Uart = edit @uart { @driver.has_finished_sending() }
}

pub fn SizedBoard.set_speed(edit self, baud: u32) {
  with Uart = edit @uart { @driver.set_speed(baud) }
}

// Asks for a speed that the port doesn't have.
pub fn SizedBoard.change_speed(edit self) {
  @set_speed(if @uart.divisor == 1 { 9600 } else { 115_200 })
}

// Runs for a time, with an application that reads everything after each interrupt.
pub fn SizedBoard.keep_up(edit self, bits: Size) {
  for _ in 0..bits {
    @run(1)
    while @read(n) {}
  }
}

// Serves the next interrupt this many bits late.
pub fn SizedBoard.serve_one_late(edit self, bits: Size) {
  served = @interrupts
  @latency = bits
  while @interrupts == served { @keep_up(1) }
  @latency = 0
}

// Runs with an application that keeps up, until all the traffic has been dealt with.
pub fn SizedBoard.settle(edit self) {
  for _ in 0..1_000_000 {
    while @read(n) {}
    if @uart.is_quiet() and not @uart.is_interrupting() { return }
    @run(1)
  }

  panic("something is stuck in the port")
}

// Has the peer send these bytes, and then pause for long enough to end the burst.
pub fn SizedBoard.receive_burst(edit self, bytes: [u8]) {
  @uart.peer_sends(bytes)
  @uart.peer_pauses(100)
  @settle()
}

// What the driver should have reported, worked out from what happened on the wire.
pub fn SizedBoard.expected_reports(self) -> List<Report> {
  var reports = List<Report>(), position = 0, is_in_gap = false
  for arrival in @uart.arrivals {
    if arrival.was_lost {
      if not is_in_gap { reports.push(Report { position, event: :fault(:overrun) }) }
    } else {
      event: Event = match arrival.frame {
        :byte(byte) => :intact(byte)
        :bad_parity(byte) => :fault(:parity_error(byte))
        :bad_stop_bit(byte) => :fault(:framing_error(byte))
        :line_break => :fault(:line_break)
      }

      reports.push(Report { position, event })
      if arrival.frame is not :line_break { position += 1 }
    }

    is_in_gap = arrival.was_lost
  }

  reports
}

pub fn SizedBoard.entries_in_port(edit self) -> Int {
  uart.received_count(with Uart = edit @uart { Uart.read_status() })
}

// How many frames have left the port, and not yet been read.
pub fn SizedBoard.places_taken(edit self) -> Int {
  kept = @uart.arrivals.count(arrival => not arrival.was_lost)
  kept - @entries_in_port() - @reports.count(report => report.event is not :fault(:overrun))
}

pub fn SizedBoard.bytes_read(self) -> List<u8> {
  @reports.filter_map(report => if report.event is :intact(byte) { some(byte) } else { none })
}

pub fn SizedBoard.bytes_sent(self) -> List<u8> { @uart.departures.map(departure => departure.byte) }

pub fn SizedBoard.faults(self) -> List<Report> {
  @reports.filter(report => report.event is :fault(_))
}

// A port that a boot loader has just given that many bytes to send.
pub fn boot_loaders_port(unsent: Size, divisor: uart.Divisor = 12) -> Simulator {
  var port = Simulator.new()
  with Uart = edit port {
    Uart.write_line(divisor, :no_parity)
    for byte in counting(unsent) { Uart.write_data(byte) }
  }

  port
}

// The port, as its last user would have left it after setting RTS.
pub fn port_with_rts(is_on: Bool, take port: Simulator = Simulator.new()) -> Simulator {
  with Uart = edit port { Uart.write_rts(is_on) }
  port
}

// 0, 1, 2 and so on, so that a byte that's out of place is noticed.
pub fn counting(size: Size) -> List<u8> { List.filled_by(size, at => u8.wrap(at)) }

pub fn sent_at(divisor: uart.Divisor, bytes: [u8]) -> List<Departure> {
  bytes.map(byte => Departure { byte, divisor })
}
