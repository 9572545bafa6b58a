// The caller opens the port, which a boot loader may have been using.

import serialport { Driver, FlowControl, InvalidAllowance, Settings, UnreachableSpeed }
import ../simulator { Simulator }
import ../uart { Uart }
import ./board {
  Board, LargeBoard, boot_loaders_port, counting, flow_settings, port_with_rts, sent_at, settings,
}

test "opening sets the speed and the parity" with Uart = Simulator.new() {
  _ = Driver<16, 16>.open(Settings { ..settings, parity: :odd }, 9600)
  expect Uart.divisor == 12 and Uart.parity == :odd
}

test "there's no parity unless the caller chooses one" with Uart = Simulator.new() {
  Uart.write_line(1, :even)
  _ = Driver<16, 16>.open(Settings { clock_hz: 1_843_200 }, 9600)
  expect Uart.parity == :no_parity
}

test "the tolerance is 2% unless the caller chooses another" with Uart = Simulator.new() {
  expect Driver<16, 16>.open(Settings { clock_hz: 1_632_000 }, 100_000) succeeds
  expect Driver<16, 16>.open(Settings { clock_hz: 1_632_001 }, 100_000) fails UnreachableSpeed {
    ..,
  }
}

test "opening at an unreachable speed leaves the port alone" with Uart = Simulator.new() {
  expect Driver<16, 16>.open(settings, 56_000) fails UnreachableSpeed { baud: 56_000 }
  expect Uart.accesses == 0
}

fn allowing(allowance: Int) -> Settings {
  Settings { ..settings, flow_control: FlowControl { allowance } }
}

test "an allowance that's out of range leaves the port alone" with Uart = Simulator.new() {
  allowance = each(0, 256, -1, Int.min_value(), Int.max_value())
  expect Driver<256, 256>.open(allowing(allowance), 115_200) fails InvalidAllowance { .. }
  expect Uart.accesses == 0
}

test "the smallest buffer needs less than the default allowance" with Uart = Simulator.new() {
  expect Driver<16, 16>.open(flow_settings, 115_200) fails InvalidAllowance {
    allowance: 17,
    largest: 15,
  }

  expect Driver<16, 16>.open(each(allowing(15), allowing(1), settings), 115_200) succeeds
}

test "a refusal names the allowance and its range" {
  refusal = InvalidAllowance { allowance: 17, largest: 15 }
  expect "{refusal}" == "an allowance of 17 isn't from 1 to 15"
}

test "bytes that arrived before the driver was opened are delivered" {
  var port = Simulator.new()
  port.peer_sends("early")
  port.advance(100)
  var board = Board.with_port(port)
  board.settle()
  expect board.bytes_read() == "early".bytes
}

test "opening replaces a boot loader's level, and doesn't take its backlog for a late interrupt" {
  var port = Simulator.new()
  with Uart = edit port { Uart.write_trigger(16) }
  port.peer_sends(counting(20))
  port.advance(200)
  var board = Board.with_port(port)
  expect board.uart.trigger_level == 1
  board.receive_burst(counting(200))
  expect board.uart.trigger_level == 14
}

test "the first interrupt after opening can be late too" {
  var board = Board.new()
  board.latency = 150
  for _ in 0..2 { board.receive_burst(counting(17)) }
  expect board.faults() == []
}

test "what arrived before opening leaves less room for a delay, unless the caller takes it first" {
  is_taken = each(true, false)
  var port = Simulator.new()
  port.peer_sends(counting(100))
  port.advance(120)
  var board = LargeBoard.with_port(port, Settings { ..settings, highest_level: 6 })
  if is_taken { board.interrupt() }
  board.serve_one_late(80)
  board.settle()
  expect board.reports == board.expected_reports()
  expect board.faults().size == if is_taken { 0 } else { 1 }
}

test "opening lets a boot loader's last bytes finish at their own speed" {
  var board = Board.with_port(boot_loaders_port(4, divisor: 3))
  board.write_all("main")
  board.settle()
  expect board.uart.departures == sent_at(3, counting(4)) + sent_at(1, "main")
}

test "until the driver has set a speed, every request is a change" {
  var board = Board.with_port(boot_loaders_port(16))
  divisor = each(uart.Divisor(1), 12)
  board.set_speed(115_200 / u32(divisor))
  expect board.driver.is_changing_speed() and board.write("a") == 0
  board.run(160)
  expect not board.driver.is_changing_speed() and board.uart.divisor == divisor
}

test "opening turns RTS on if the port holds nothing, and otherwise leaves that to an interrupt" {
  held = each(0, 1, 12)
  var port = port_with_rts(each(true, false))
  port.peer_sends(counting(held))
  port.advance(120)
  var board = LargeBoard.with_port(port, flow_settings)
  expect board.uart.is_rts_on == (held == 0)
  expect not board.read(16)
  expect board.uart.is_rts_on == (held == 0) and board.driver.is_holding_peer_off() == (held > 0)
  board.run(1)
  expect board.uart.is_rts_on and board.places_taken() == held
}

// A port that's opened while 16 bytes are leaving at 9,600 baud, and whose peer has 1,000 to send.
fn opened_while_sending(was_rts_on: Bool = false) -> LargeBoard {
  var board = LargeBoard.with_port(port_with_rts(was_rts_on, boot_loaders_port(16)), flow_settings)
  board.uart.peer_obeys_rts(17)
  board.uart.peer_sends(counting(1000))
  board
}

test "the peer is held off until opening has set its speed" {
  var board = opened_while_sending(was_rts_on: each(false, true))
  is_reading = each(false, true)
  for _ in 0..=159 {
    if is_reading { expect not board.read(16) }
    expect not board.uart.is_rts_on and board.driver.is_holding_peer_off()
    expect board.uart.divisor == 12
    board.run(1)
  }

  expect board.uart.divisor == 1 and board.uart.is_rts_on and board.uart.arrivals == []
  expect not board.driver.is_holding_peer_off()
  board.settle()
  expect board.bytes_read() == counting(1000) and board.faults() == []
}

test "the peer is let go by whichever call sets the first speed" {
  var board = opened_while_sending()
  board.uart.advance(200)
  expect not board.uart.is_rts_on and board.uart.arrivals == []

  cancels = each(true, false)
  if cancels { expect board.cancel_sending() == 0 } else { board.set_speed(9600) }
  expect not board.driver.is_changing_speed()
  expect board.uart.divisor == if cancels { 1 } else { 12 }
  board.run(100)
  expect board.uart.is_rts_on and board.uart.arrivals.size == 10
  board.settle()
  expect board.bytes_read() == counting(1000) and board.faults() == []
}
