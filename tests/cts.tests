// With flow control, the driver waits for a peer that's behind.

import ./board { Board, LargeBoard, SizedBoard, counting, flow_settings, sent_at }

test "bytes wait for CTS with no interrupts, and receiving carries on" {
  var board = LargeBoard.new(flow_settings)
  expect not board.uart.is_cts_on and not board.driver.is_waiting_for_cts()
  expect board.write(counting(100)) == 100
  board.run(10_000)
  expect board.bytes_sent() == [] and board.interrupts == 0 and board.driver.is_waiting_for_cts()

  board.uart.peer_obeys_rts(17)
  board.receive_burst("hello")
  expect board.bytes_read() == "hello".bytes and board.bytes_sent() == []

  board.uart.peer_sets_cts(true)
  board.run(1001)
  expect board.bytes_sent() == counting(100) and not board.driver.is_waiting_for_cts()
}

test "without flow control, bytes leave while CTS is off" {
  var board = LargeBoard.new()
  expect board.write(counting(100)) == 100 and not board.driver.is_waiting_for_cts()
  board.run(1000)
  expect board.bytes_sent() == counting(100)
  expect not board.uart.is_cts_on and not board.uart.is_rts_on
}

test "a write accepts all that fits while CTS is off" {
  var board = LargeBoard.new(flow_settings)
  expect board.write(counting(200)) == 200
  expect board.write(counting(200)) == 56
}

test "whenever CTS goes off, no more than 17 bytes finish" {
  var most = 0
  for bits in 0..300 {
    var board = LargeBoard.new(flow_settings)
    board.uart.peer_sets_cts(true)
    board.write_all(counting(100))
    board.run(bits)
    board.interrupt()  // This fills the port's queue.
    board.uart.peer_sets_cts(false)
    sent = board.uart.departures.size
    board.run(500)
    most = max(most, board.uart.departures.size - sent)
  }

  expect most == 17
}

test "CTS that goes off again before its interrupt is served sends nothing" {
  var board = LargeBoard.new(flow_settings)
  expect board.write("abc") == 3
  board.uart.peer_sets_cts(true)
  expect board.uart.is_interrupting()
  board.uart.peer_sets_cts(false)
  board.interrupt()
  board.run(1000)
  expect board.bytes_sent() == [] and board.interrupts == 1

  board.uart.peer_sets_cts(true)
  board.run(1000)
  expect board.bytes_sent() == "abc".bytes and board.interrupts == 2
}

test "a new speed waits for the bytes that CTS is holding up" {
  var board = LargeBoard.new(flow_settings)
  board.uart.peer_sets_cts(true)
  board.write_all(counting(100))
  board.run(5)
  board.uart.peer_sets_cts(false)
  board.run(each(1000, 0))
  board.set_speed(9600)
  board.run(10_000)
  expect board.bytes_sent() == counting(16)
  expect board.driver.is_changing_speed() and board.uart.divisor == 1

  board.uart.peer_sets_cts(true)
  board.run(1000)
  expect board.uart.departures == sent_at(1, counting(100))
  expect not board.driver.is_changing_speed() and board.uart.divisor == 12
}

test "CTS doesn't delay a new speed if it holds nothing up" {
  in_port = each(0, 16)
  var board = LargeBoard.new(flow_settings)
  board.uart.peer_sets_cts(true)
  board.write_all(counting(in_port))
  board.uart.peer_sets_cts(false)
  board.set_speed(9600)
  board.run(in_port * 10)
  expect not board.driver.is_changing_speed() and board.uart.divisor == 12
}

test "holding the peer off doesn't hold up sending" {
  var board = LargeBoard.new(flow_settings)
  board.uart.peer_sets_cts(true)
  board.uart.peer_obeys_rts(17)
  board.uart.peer_sends(counting(1000))
  board.run(3000)
  board.write_all(counting(100))
  board.run(1000)
  expect board.driver.is_holding_peer_off() and board.bytes_sent() == counting(100)
}

// Carries the other board's data and RTS to this one, for the next bit.
fn SizedBoard.listen_to(edit self, other: Board) {
  @uart.peer_sets_cts(other.uart.is_rts_on)
  if other.uart.starting_byte() is some(byte) { @uart.peer_sends([byte]) }
}

test "two drivers that are wired together lose nothing, however slowly each reads" {
  upward = counting(2000)
  downward = upward.reversed()
  var fast = Board.new(flow_settings), slow = Board.new(flow_settings)
  var sent_up = 0, sent_down = 0
  for bit in 1..=150_000 {
    sent_up += slow.write(upward[sent_up..])
    sent_down += fast.write(downward[sent_down..])
    fast.listen_to(slow)
    slow.listen_to(fast)
    fast.run(1)
    slow.run(1)
    if bit % 30 == 0 { _ = fast.read(1) }
    if bit % 70 == 0 { _ = slow.read(1) }
  }

  expect fast.bytes_read() == upward and fast.faults() == []
  expect slow.bytes_read() == downward and slow.faults() == []
}
