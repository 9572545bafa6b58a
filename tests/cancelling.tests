// The caller gives up on the bytes that the port hasn't been given yet.

import ./board { LargeBoard, counting, flow_settings, sent_at }

test "cancelled bytes free their places at once, and cause no interrupt" {
  var board = LargeBoard.new()
  expect board.write(counting(100)) == 100
  expect board.cancel_sending() == 84 and board.driver.send_room() == 256
  board.run(2000)
  expect board.bytes_sent() == counting(16) and board.interrupts == 0
}

test "the count says where a message was cut" {
  var board = LargeBoard.new()
  expect board.write(counting(100)) == 100
  board.run(200)
  expect board.cancel_sending() == 72
  expect board.cancel_sending() == 0
  board.run(2000)
  expect board.bytes_sent() == counting(28) and board.cancel_sending() == 0
}

test "what's written next follows the bytes in the port" {
  var board = LargeBoard.new()
  expect board.write(counting(100)) == 100
  expect board.cancel_sending() == 84
  expect board.write("new") == 3
  board.run(2000)
  expect board.bytes_sent() == concat([counting(16), "new"])
}

test "cancelling answers 0 if the driver holds nothing" {
  var board = LargeBoard.new()
  expect board.cancel_sending() == 0
  expect board.write(counting(10)) == 10
  expect board.cancel_sending() == 0
  board.run(2000)
  expect board.bytes_sent() == counting(10)
}

test "cancelling ends the wait for CTS" {
  var board = LargeBoard.new(flow_settings)
  expect board.write(counting(100)) == 100 and board.driver.is_waiting_for_cts()
  expect board.cancel_sending() == 100 and not board.driver.is_waiting_for_cts()
  board.uart.peer_sets_cts(true)
  board.run(2000)
  expect board.bytes_sent() == [] and board.interrupts == 0

  expect board.write("new") == 3
  board.run(2000)
  expect board.bytes_sent() == "new".bytes
}

test "cancelling a full buffer that CTS held up frees all of it, and finishes sending" {
  var board = LargeBoard.new(flow_settings)
  expect board.write(counting(300)) == 256
  expect board.cancel_sending() == 256
  expect board.driver.send_room() == 256 and board.has_finished_sending()
  board.uart.peer_sets_cts(true)
  board.run(2000)
  expect board.bytes_sent() == []

  expect board.write("a") == 1
  board.run(2000)
  expect board.bytes_sent() == "a".bytes
}

test "after cancelling, a fresh command waits for a new speed and then leaves whole" {
  fresh_command = each(copy "new".bytes, counting(600))
  var board = LargeBoard.new()
  expect board.write(counting(100)) == 100
  board.set_speed(9600)
  expect board.cancel_sending() == 84 and board.write(fresh_command) == 0
  board.write_all(fresh_command)
  board.settle()
  expect board.uart.departures == sent_at(1, counting(16)) + sent_at(12, fresh_command)
}

test "after cancelling, calling off a new speed makes room at once" {
  var board = LargeBoard.new()
  expect board.write(counting(100)) == 100
  board.set_speed(9600)
  expect board.cancel_sending() == 84
  board.set_speed(115_200)
  expect board.driver.send_room() == 256 and board.write("new") == 3
  board.settle()
  expect board.uart.departures == sent_at(1, concat([counting(16), "new"]))
}

test "a modem that hung gets the fresh command when CTS comes back, and no more of the old one" {
  var board = LargeBoard.new(flow_settings)
  board.uart.peer_sets_cts(true)
  expect board.write(counting(200)) == 200
  board.uart.peer_sets_cts(false)
  board.run(2000)
  expect board.cancel_sending() == 184
  expect board.write("new") == 3 and board.driver.is_waiting_for_cts()
  board.run(2000)
  expect board.bytes_sent() == counting(16)

  board.uart.peer_sets_cts(true)
  board.run(2000)
  expect board.bytes_sent() == concat([counting(16), "new"])
}

test "cancelling leaves what's been received, and RTS, as they were" {
  var board = LargeBoard.new(flow_settings)
  board.uart.peer_sets_cts(true)
  board.uart.peer_obeys_rts(17)
  board.uart.peer_sends(counting(1000))
  board.run(10_000)
  expect board.write(counting(100)) == 100
  expect board.cancel_sending() == 84
  expect not board.uart.is_rts_on and board.driver.position() == 0

  board.settle()
  expect board.bytes_read() == counting(1000) and board.faults() == []
}

test "whenever the caller cancels, no more than 17 bytes finish" {
  var most = 0
  for bits in 0..300 {
    var board = LargeBoard.new()
    board.write_all(counting(100))
    board.run(bits)
    board.interrupt()  // This fills the port's queue.
    cancelled = board.cancel_sending()
    sent = board.uart.departures.size
    board.settle()
    expect board.bytes_sent() == counting(100 - cancelled)
    most = max(most, board.uart.departures.size - sent)
  }

  expect most == 17
}
