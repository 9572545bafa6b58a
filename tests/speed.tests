// The caller changes speed, which waits for the bytes that were written before it.

import serialport { Driver, Settings, UnreachableSpeed }
import ../simulator { Simulator }
import ../uart { Uart }
import ./board { Board, LargeBoard, counting, flow_settings, sent_at, settings }

test "an idle port changes speed at once" {
  var board = Board.new()
  board.set_speed(9600)
  expect board.uart.divisor == 12 and not board.driver.is_changing_speed()
}

test "the speed changes only after the last stop bit" {
  var board = Board.new()
  board.write_all("a")
  board.run(9)
  board.set_speed(9600)
  board.interrupt()
  expect board.uart.divisor == 1 and board.driver.is_changing_speed()
  expect board.write("b") == 0
  board.run(1)
  expect board.uart.divisor == 12 and board.write("b") == 1
}

test "each byte goes at the speed that was asked for when it was written" {
  first = counting(each(0..60))
  var board = Board.new()
  board.latency = each(0, 7, 300)
  board.write_all(first)
  board.set_speed(9600)
  board.write_all("next")
  board.settle()
  expect board.uart.departures == sent_at(1, first) + sent_at(12, "next")
}

test "every usual speed is reached, at once or after the bytes before it" {
  divisor = each(uart.Divisor(1), 2, 3, 4, 6, 8, 12, 24, 48, 96, 192, 384, 768, 1536, 2304)
  first = counting(each(0, 1, 40))
  var board = Board.new()
  board.write_all(first)
  board.set_speed(115_200 / u32(divisor))
  board.settle()
  expect board.uart.divisor == divisor and board.write("next") == 4
  board.settle()
  expect board.uart.departures == sent_at(1, first) + sent_at(divisor, "next")
}

test "a new speed keeps the parity" with Uart = Simulator.new() {
  parity = each(uart.Parity.all)
  var driver = Driver<16, 16>.open(Settings { ..settings, parity }, 115_200)
  driver.set_speed(9600)
  expect Uart.divisor == 12 and Uart.parity == parity
}

test "a second change replaces one that's waiting, but a refused one doesn't" {
  var board = Board.new()
  board.write_all("a")
  board.set_speed(9600)
  board.set_speed(19_200)
  expect board.set_speed(56_000) fails UnreachableSpeed { baud: 56_000 }
  expect board.set_speed(0) fails UnreachableSpeed { baud: 0 }
  board.write_all("b")
  board.settle()
  expect board.uart.departures == sent_at(1, "a") + sent_at(6, "b")
}

test "asking for the speed that's already set calls off a change that's waiting" {
  var board = LargeBoard.new(flow_settings)
  expect board.write("abc") == 3
  board.set_speed(9600)
  expect board.driver.send_room() == 0
  board.set_speed(115_200)
  expect not board.driver.is_changing_speed() and board.driver.send_room() == 253
  expect board.write("d") == 1
  board.uart.peer_sets_cts(true)
  board.settle()
  expect board.uart.departures == sent_at(1, "abcd") and board.uart.divisor == 1
}

test "after cancelling, a new speed still waits for the bytes in the port" {
  var board = Board.new(flow_settings)
  board.uart.peer_sets_cts(true)
  board.write_all(counting(30))
  board.uart.peer_sets_cts(false)
  board.set_speed(9600)
  board.run(each(0, 159))
  expect board.cancel_sending() == 14
  expect board.driver.is_changing_speed() and board.write("next") == 0

  board.run(160 - board.elapsed_bits)
  expect board.uart.divisor == 12 and board.write("next") == 4
  board.uart.peer_sets_cts(true)
  board.settle()
  expect board.uart.departures == sent_at(1, counting(16)) + sent_at(12, "next")
}

test "cancelling all that held up a new speed sets it at once, so that a write can follow" {
  var board = Board.new(flow_settings)
  expect board.write(counting(30)) == 30
  board.set_speed(9600)
  expect board.cancel_sending() == 30
  expect board.uart.divisor == 12 and not board.uart.is_interrupting()
  expect board.write("next") == 4
  board.uart.peer_sets_cts(true)
  board.settle()
  expect board.uart.departures == sent_at(12, "next")
}

test "what the port holds when cancelling sets a speed is kept, and isn't taken for a delay" {
  var board = Board.new(flow_settings)
  board.receive_burst(counting(200))
  expect board.write("old") == 3
  board.set_speed(9600)
  board.uart.peer_sends(counting(10))
  board.run(100)
  expect board.cancel_sending() == 3
  expect board.uart.trigger_level == 1 and board.entries_in_port() == 10
  expect board.driver.position() == 200 and board.uart.is_rts_on

  board.receive_burst(counting(200))
  expect board.bytes_read() == counting(200) + counting(10) + counting(200)
  expect board.uart.trigger_level == 14
}

test "the caller's tolerance applies to later changes too" with Uart = Simulator.new() {
  var strict = Driver<16, 16>.open(Settings { ..settings, tolerance: 0 }, 9600)
  expect strict.set_speed(110) fails UnreachableSpeed { baud: 110 }

  var lenient = Driver<16, 16>.open(Settings { ..settings, tolerance: 300 }, 9600)
  lenient.set_speed(56_000)
  expect Uart.divisor == 2
}

test "a refusal names the speed" {
  expect "{UnreachableSpeed { baud: 56_000 }}" == "no divisor gives 56000 baud within tolerance"
}
