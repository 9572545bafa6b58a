// The caller opens the port again, to change its settings.

import serialport { Driver, Settings }
import ../uart { Uart }
import ./board { LargeBoard, SizedBoard, counting, settings }

const even_parity = Settings { ..settings, parity: :even }

fn SizedBoard.open_again(edit self, chosen: Settings) {
  @driver = with Uart = edit @uart { Driver<n, n>.open(chosen, 115_200) }
}

// README.md gives no other way.
fn SizedBoard.hand_over(edit self, chosen: Settings) { @open_again(chosen) }

// The caller has written 200 bytes, and has read none of the peer's 100.
fn busy_board() -> LargeBoard {
  var board = LargeBoard.new()
  board.uart.peer_sends(counting(100))
  expect board.write(counting(200)) == 200
  board.run(500)
  board
}

test "just opening again drops what the old driver held, with no fault" {
  var board = busy_board()
  board.open_again(even_parity)
  expect board.driver.position() == 0 and board.driver.trigger_level() == 1
  board.settle()
  expect board.bytes_sent().size == 62 and board.bytes_read() == counting(100)[46..]
  expect board.faults() == []
}

test "handing over drops nothing" {
  var board = busy_board()
  board.hand_over(even_parity)
  board.settle()
  expect board.bytes_sent() == counting(200) and board.uart.parity == :even
  expect board.bytes_read() == counting(100) and board.faults() == []
}
