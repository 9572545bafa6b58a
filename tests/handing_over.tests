// The caller opens the port again, to change its settings.

import random
import serialport { Driver, FlowControl, Level, Settings }
import ../uart { Uart }
import ./board {
  Board, LargeBoard, SizedBoard, buffer_size, counting, flow_settings, port_with_rts, settings,
}

const even_parity = Settings { ..settings, parity: :even }

fn SizedBoard.open_again(edit self, chosen: Settings) {
  @driver = with Uart = edit @uart { Driver<n, n>.open(chosen, 115_200) }
}

// README.md's steps. Only `run` serves interrupts, so they're masked for all the rest.
fn SizedBoard.hand_over(edit self, chosen: Settings, masked_bits: Size = 0) {
  loop {
    while @read(n) {}
    if @has_finished_sending() and not @driver.is_holding_peer_off() { break }
    @run(1)
  }

  @uart.advance(masked_bits)
  @open_again(chosen)
  @interrupt()
}

// The caller has written 200 bytes, and has read none of the peer's 100.
fn busy_board() -> LargeBoard {
  var board = LargeBoard.new()
  board.uart.peer_sends(counting(100))
  expect board.write(counting(200)) == 200
  board.run(500)
  board
}

test "just opening again drops what the old driver held, with no fault" {
  var board = busy_board()
  board.open_again(even_parity)
  expect board.driver.position() == 0 and board.driver.trigger_level() == 1
  board.settle()
  expect board.bytes_sent().size == 62 and board.bytes_read() == counting(100)[46..]
  expect board.faults() == []
}

test "handing over drops nothing" {
  var board = busy_board()
  board.hand_over(even_parity)
  board.settle()
  expect board.bytes_sent() == counting(200) and board.uart.parity == :even
  expect board.bytes_read() == counting(100) and board.faults() == []
}

// The caller has read none of the peer's 1,000 bytes.
fn board_holding_peer_off() -> LargeBoard {
  var board = LargeBoard.new(flow_settings)
  board.uart.peer_obeys_rts(17)
  board.uart.peer_sends(counting(1000))
  board.run(10_000)
  expect board.driver.is_holding_peer_off()
  board
}

test "just opening again without flow control leaves a peer that was held off stopped" {
  var board = board_holding_peer_off()
  board.open_again(settings)
  expect not board.uart.is_rts_on and not board.driver.is_holding_peer_off()
  board.keep_up(10_000)
  expect not board.uart.is_rts_on and board.uart.arrivals.size == 263
  expect board.bytes_read() == counting(263)[256..] and board.faults() == []
}

test "a peer that was held off isn't left stopped by a new driver that has no flow control" {
  var board = board_holding_peer_off()
  board.hand_over(settings)
  board.settle()
  expect board.bytes_read() == counting(1000) and board.faults() == []
}

test "whatever is under way, handing over drops nothing and doesn't leave the peer stopped" (
  seed: u64,
  highest_level: Level,
) {
  var rng = random.new(seed), written = List<u8>(), frames = 0
  allowance = 1 + rng.below(buffer_size - 1)
  plain = Settings { ..settings, highest_level }
  with_flow = Settings { ..plain, flow_control: FlowControl { allowance } }
  first = each(plain, with_flow)
  second = Settings { ..each(plain, with_flow), parity: :even }

  // A driver without flow control leaves this on, so that the peer can send.
  var port = port_with_rts(true)
  port.peer_obeys_rts(allowance)
  var board = Board.with_port(port, first)

  // The time for which the interrupt is masked counts towards its delay.
  longest_delay = (14 - highest_level) * 10
  board.latency = rng.below(longest_delay + 1)
  for _ in 0..=rng.below(5) {
    for byte in counting(rng.below(100)) {
      board.uart.peer_sends_frame(if byte % 20 == 7 { :bad_parity(byte) } else { :byte(byte) })
      frames += 1
    }

    board.uart.peer_sets_cts(rng.below(2) == 0)
    message = counting(rng.below(40))
    written.extend(message[..board.write(message)])
    if rng.below(4) == 0 { board.change_speed() }

    // Without flow control, the reader can only fall behind by as much as its buffer holds.
    board.keep_up(1 + rng.below(100))
    board.run(rng.below(if first.flow_control is none { 150 } else { 800 }))
  }

  board.uart.peer_sets_cts(true)
  board.hand_over(second, masked_bits: longest_delay - board.latency)
  board.settle()
  expect board.bytes_sent() == written and board.uart.parity == :even
  expect board.uart.arrivals.size == frames and board.reports.size == frames
  expect board.uart.arrivals.all(arrival => not arrival.was_lost)
  expect board.reports.map(report => report.event)
    == board.expected_reports().map(report => report.event)
}
