// The bytes that the driver accepts leave in order.

import ./board { Board, counting }

test "a message of any length is sent whole" {
  message = counting(each(0..100))
  var board = Board.new()
  board.write_all(message)
  board.settle()
  expect board.bytes_sent() == message
}

test "a message that fits in the port's queue needs no interrupt" {
  var board = Board.new()
  expect board.write(counting(16)) == 16
  board.settle()
  expect board.bytes_sent() == counting(16) and board.interrupts == 0
}

test "a write that doesn't fit says how much was accepted" {
  var board = Board.new()
  expect board.write(counting(100)) == 32
  expect board.driver.send_room() == 16
  expect board.write(counting(100)[32..]) == 16
  expect board.write(counting(100)[48..]) == 0
  board.settle()
  expect board.bytes_sent() == counting(48)
}

test "a long message leaves no gaps on the wire, with an interrupt for every twelve bytes" {
  var board = Board.new()
  board.write_all(counting(1216))
  board.settle()
  expect board.bytes_sent() == counting(1216)
  expect board.interrupts == 100 and board.elapsed_bits == 12_160
}
