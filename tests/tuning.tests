// The trigger level follows the traffic, and falls after a late interrupt.

import ../uart { Uart }
import ./board { Board, LargeBoard, Report, counting }

fn board_at_top_level() -> Board {
  var board = Board.new()
  board.receive_burst(counting(200))
  board
}

test "a stream takes an interrupt for every fourteen bytes, and one status read for each" {
  var board = board_at_top_level()
  interrupts = board.interrupts
  accesses = board.uart.accesses
  board.receive_burst(counting(1400))
  expect board.interrupts - interrupts == 100 and board.uart.accesses - accesses == 1500
}

test "steadily late interrupts lower the level just enough, and lose nothing" {
  delay = each(0..=15)
  var board = Board.new()
  board.latency = delay * 10
  board.receive_burst(counting(1000))
  expect board.bytes_read() == counting(1000) and board.faults() == []
  expect board.uart.trigger_level == max(14 - delay, 1)
}

test "a late interrupt for a silence lowers the level before the same delay can lose anything" {
  header_size = each(1..=6)
  delay = each(3..=9)
  var board = board_at_top_level()
  board.latency = delay * 10
  board.uart.peer_sends(counting(header_size))
  board.uart.peer_pauses(uart.silence_frames * 10)
  board.receive_burst(counting(200))
  expect board.faults() == [] and board.uart.trigger_level == 14 - delay
}

test "an overrun drops the level to 1" {
  var board = board_at_top_level()
  board.uart.peer_sends(counting(17))
  board.uart.advance(170)
  board.interrupt()
  expect board.uart.trigger_level == 1
}

test "an overrun in the middle of the handler drops the level to 1, though the queue wasn't full" {
  var board = board_at_top_level()
  board.uart.peer_sends(counting(24))
  board.uart.advance(140)
  for _ in 0..=4 { board.uart.stall_next_access(0) }
  board.uart.stall_next_access(100)
  board.interrupt()
  board.settle()
  expect board.faults().size == 1 and board.uart.trigger_level == 1
}

test "an overrun in the middle of the handler drops the level to 1, though its mark has to wait" {
  var board = board_at_top_level()
  board.uart.peer_sends(counting(45))
  board.run(410)
  board.uart.advance(10)
  board.uart.stall_next_access(0)
  board.uart.stall_next_access(30)
  board.interrupt()
  board.settle()
  expect board.faults().size == 1 and board.uart.trigger_level == 1
}

test "a delay costs one loss, even if there's no room for the entry that marks it" {
  unread = each(17..=32)
  var board = board_at_top_level()
  board.uart.peer_sends(counting(unread))
  board.run(unread * 10 + 100)

  board.latency = 80
  board.uart.peer_sends(counting(20))
  board.run(230)
  expect board.uart.trigger_level == 1

  // The backlog is cleared first, since no level could make room for that and the delay too.
  board.settle()
  board.receive_burst(counting(1000))
  expect board.reports == board.expected_reports() and board.faults().size == 1
}

test "a full queue that's taken whole, with no loss, is only a delay of two bytes" {
  var board = board_at_top_level()
  board.uart.peer_sends(counting(16))
  board.uart.advance(160)
  board.interrupt()
  expect board.uart.trigger_level == 12
}

test "a sudden delay costs one loss, and then the level stays down until it has passed" {
  var board = board_at_top_level()
  board.latency = 80
  board.receive_burst(counting(30_000))
  expect board.faults().size == 1 and board.uart.trigger_level == 6

  board.latency = 0
  board.receive_burst(counting(25_000))
  expect board.uart.trigger_level == 14 and board.reports == board.expected_reports()
}

test "after an overrun, each of the next 256 bytes takes an interrupt" {
  var board = LargeBoard.new()
  board.uart.peer_sends(counting(1000))
  board.keep_up(2000)
  expect board.uart.trigger_level == 14
  board.serve_one_late(30)
  expect board.uart.arrivals.count(arrival => arrival.was_lost) == 1
  expect board.faults() == [Report { position: board.driver.position(), event: :fault(:overrun) }]

  interrupts = board.interrupts
  position = board.driver.position()
  for bytes in 1..=256 {
    expect board.uart.trigger_level == 1
    board.keep_up(10)
    expect board.interrupts == interrupts + bytes and board.driver.position() == position + bytes
  }

  expect board.uart.trigger_level == 2
}

test "the level settles on the length of the bursts, from above or below" {
  length = each(1..=14)
  var board = if each(true, false) { board_at_top_level() } else { Board.new() }
  for _ in 0..20 { board.receive_burst(counting(length)) }

  // So each one takes a single interrupt, and doesn't wait for the silence.
  interrupts = board.interrupts
  for _ in 0..20 {
    board.uart.peer_sends(counting(length))
    board.run(length * 10)
    expect board.uart.is_quiet()
    board.receive_burst([])
  }

  expect board.interrupts - interrupts == 20 and board.uart.trigger_level == length
}

test "the short tails of long messages don't lower the level" {
  var board = board_at_top_level()
  for _ in 0..20 {
    board.receive_burst(counting(15))
    expect board.uart.trigger_level == 14
  }
}

test "a slow reader isn't mistaken for a late interrupt" {
  var board = board_at_top_level()
  board.uart.peer_sends(counting(100))
  board.run(1000)
  board.settle()
  expect board.faults().size == 1 and board.uart.trigger_level == 14
}

test "a delay costs one loss, even if the reader is so far behind that no batch fits" {
  var board = board_at_top_level()
  board.uart.peer_sends(counting(1500))
  board.run(380)

  // The reader keeps pace with the line, 38 bytes behind it, and the two buffers hold 48.
  for read in 0..1200 {
    if read == 200 { board.latency = 30 }
    board.run(10)
    expect board.read(1)
  }

  board.settle()
  expect board.faults().size == 1 and board.reports == board.expected_reports()
}

test "a new speed starts again from the safest level" {
  var board = board_at_top_level()
  board.write_all(counting(each(0, 40)))
  board.set_speed(9600)
  board.settle()
  expect board.uart.trigger_level == 1 and board.driver.trigger_level() == 1
}

test "a new speed and straight back again are two changes, which leave the level at 1" {
  var board = LargeBoard.new()
  board.receive_burst(counting(200))
  expect board.uart.trigger_level == 14 and board.bytes_read() == counting(200)
  board.set_speed(9600)
  expect board.uart.divisor == 12
  board.set_speed(115_200)
  expect board.uart.divisor == 1 and board.uart.trigger_level == 1
}

test "bytes that were waiting for the old level aren't mistaken for a late interrupt" {
  var board = board_at_top_level()
  board.uart.peer_sends(counting(200))
  board.run(100)
  board.set_speed(9600)
  board.settle()
  expect board.uart.trigger_level == 14
}

test "the level is kept while a new speed is waiting, and delays are forgotten once it's set" {
  var board = board_at_top_level()
  board.write_all(counting(40))
  board.set_speed(9600)
  expect board.uart.trigger_level == 14

  board.uart.peer_sends(counting(17))
  board.uart.advance(170)
  board.interrupt()
  expect board.driver.is_changing_speed() and board.uart.trigger_level == 1

  board.settle()
  board.receive_burst(counting(200))
  expect board.uart.trigger_level == 14
}

test "asking for the speed that's already set keeps the level and the remembered delay" {
  var board = LargeBoard.new()
  board.uart.peer_sends(counting(2000))
  board.serve_one_late(80)
  board.keep_up(1000)
  expect board.uart.trigger_level == 6

  board.set_speed(115_200)
  board.set_speed(115_000)
  board.keep_up(2000)
  expect board.uart.trigger_level == 6 and Uart.write_line.calls.size == 1
  board.serve_one_late(80)
  board.settle()
  expect board.bytes_read() == counting(2000) and board.faults() == []
}
