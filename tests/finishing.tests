// The caller asks whether its last byte has left the wire.

import ../uart
import ./board { LargeBoard, boot_loaders_port, counting, flow_settings }

fn expect_to_finish_in_160_bits(edit board: LargeBoard) {
  for _ in 0..=159 {
    expect not board.has_finished_sending()
    board.run(1)
  }

  expect board.has_finished_sending() and board.bytes_sent() == counting(16)
}

test "sending finishes with the last stop bit" {
  var board = LargeBoard.new()
  expect board.has_finished_sending()
  expect board.write(counting(16)) == 16
  expect_to_finish_in_160_bits(edit board)
}

test "after cancelling, sending finishes when the bytes in the port have left" {
  var board = LargeBoard.new()
  expect board.write(counting(100)) == 100
  expect board.cancel_sending() == 84
  expect_to_finish_in_160_bits(edit board)
}

test "sending hasn't finished until the bytes that the port had before opening have left" {
  var board = LargeBoard.with_port(boot_loaders_port(16, divisor: each(uart.Divisor(1), 12)))
  expect_to_finish_in_160_bits(edit board)
}

test "sending hasn't finished while CTS holds bytes up, until they're cancelled" {
  var board = LargeBoard.new(flow_settings)
  expect board.write("abc") == 3
  board.run(2000)
  expect not board.has_finished_sending()
  expect board.cancel_sending() == 3 and board.has_finished_sending()
}

test "sending can finish before the interrupt that sets a new speed has been served" {
  var board = LargeBoard.new()
  expect board.write("a") == 1
  board.set_speed(9600)
  board.uart.advance(10)
  expect board.has_finished_sending()
  expect board.driver.is_changing_speed() and board.driver.send_room() == 0
  board.interrupt()
  expect board.uart.divisor == 12 and board.driver.send_room() == 256
}
