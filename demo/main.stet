// Firmware on a simulated board. It's sent several kinds of traffic, and prints how the driver
// copes with each.

import serialport { Driver, Fault, FlowControl, Settings }
import ../simulator { Simulator }
import ../uart { Uart }

type Board {
  uart: Simulator,
  driver: Driver<256, 256>,

  // Since the last report.
  interrupts: Int = 0,
  received: List<u8> = [],
  faults: List<Fault> = [],
}

fn Board.open(settings: Settings) -> Board {
  var simulator = Simulator.new()
  driver = with Uart = edit simulator { Driver<256, 256>.open(settings, 115_200) }
  Board { uart: simulator, driver }
}

// Plays the processor until the traffic ends, serving each interrupt `latency` bits late.
fn Board.run(edit self, latency: Size = 0) {
  while not @uart.is_quiet() or @uart.is_interrupting() {
    @uart.advance(1)
    if @uart.is_interrupting() {
      @uart.advance(latency)
      with Uart = edit @uart { @driver.on_interrupt() }
      @interrupts += 1
      @read_everything()
    }
  }

  @uart.advance(100)
}

// This is the application's main loop.
fn Board.read_everything(edit self) {
  var buffer = [u8(0); 64]
  loop {
    received = with Uart = edit @uart { @driver.read(edit buffer) }
    match received {
      :bytes(count) => @received.extend(buffer[..count])
      :fault(fault) => @faults.push(fault)
      :nothing => return
    }
  }
}

fn Board.report(edit self, title: Str) {
  counts = "{@received.size} bytes in {@interrupts.with_noun("interrupt", "interrupts")}"
  Console.print("{title}: {counts}, trigger level {@driver.trigger_level()}")
  for fault in @faults { Console.print("  at {fault.position}: {describe(fault)}") }
  @interrupts = 0
  @received.clear()
  @faults.clear()
}

fn describe(fault: Fault) -> Text {
  match fault.kind {
    :parity_error(byte) => "parity error in 0x{Int(byte).hex(2)}"
    :framing_error(byte) => "framing error in 0x{Int(byte).hex(2)}"
    :line_break => "line break"
    :overrun => "bytes were lost"
  }
}

fn Board.show_line_errors(edit self) {
  @uart.peer_sends("T=2")
  @uart.peer_sends_frame(:bad_parity('9'))
  @uart.peer_sends(".5")
  @uart.peer_sends_frame(:line_break)
  @run()
  @report("A noisy line")
}

fn Board.show_tuning(edit self) {
  stream = "0123456789".repeat(500)
  @uart.peer_sends(stream)
  @run()
  @report("A stream")

  for _ in 0..50 {
    @uart.peer_sends("ping\n")
    @run()
  }

  @report("Five-byte packets")

  @uart.peer_sends(stream)
  @run(latency: 4 * @uart.frame_bits())
  @report("A stream, served 4 bytes late")

  @uart.peer_sends(stream)
  @run(latency: 9 * @uart.frame_bits())
  @report("Suddenly 9 bytes late")
}

fn Board.show_speed_change(edit self) {
  with Uart = edit @uart {
    @driver.set_speed(56_000) catch e { Console.print("Refused: {e}") }
    _ = @driver.write("OK")
    @driver.set_speed(9600)
  }

  @run()
  with Uart = edit @uart { _ = @driver.write("Hi") }
  @run()
  for sent in @uart.departures {
    Console.print("Sent {Char(sent.byte)} at {clock_hz / (16 * Int(sent.divisor))} baud")
  }
}

const firmware_size = 64 * 1024
const sector_size = 4 * 1024
const erase_bits = 115_200 * 45 / 1000

// After each sector, the application spends 45 ms erasing flash, and reads nothing.
fn show_upload(title: Str, flow_control: FlowControl?) {
  var board = Board.open(Settings { clock_hz, flow_control })
  if flow_control is not none { board.uart.peer_obeys_rts(after_frames: 17) }
  board.uart.peer_sends(List.filled_by(firmware_size, at => u8.wrap(at)))

  var sectors = 0, busy_bits = 0
  while not board.uart.is_quiet() or busy_bits > 0 {
    board.uart.advance(1)
    if board.uart.is_interrupting() {
      with Uart = edit board.uart { board.driver.on_interrupt() }
    }

    if busy_bits > 0 { busy_bits -= 1 }
    if busy_bits == 0 { board.read_everything() }
    if board.received.size / sector_size > sectors {
      sectors += 1
      busy_bits = erase_bits
    }
  }

  overruns = board.faults.size.with_noun("overrun", "overruns")
  Console.print("{title}: {board.received.size} of {firmware_size} bytes, {overruns}")
}

const clock_hz = 1_843_200

fn main() {
  var board = Board.open(Settings { clock_hz, parity: :even })
  board.show_line_errors()
  board.show_tuning()
  board.show_speed_change()
  show_upload("An upload without flow control", none)
  show_upload("An upload with flow control", FlowControl {})
}
