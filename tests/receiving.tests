// The caller gets each byte in order, with each fault where it happened.

import random
import ../uart
import ./board { Board, Report, buffer_size, counting }

test "a message of any length arrives whole" {
  message = counting(each(1..70))
  var board = Board.new()
  board.uart.peer_sends(message)
  board.settle()
  expect board.bytes_read() == message and board.faults() == []
}

test "each line error is tied to its byte" {
  var board = Board.new()
  board.uart.peer_sends("ab")
  board.uart.peer_sends_frame(:bad_parity('c'))
  board.uart.peer_sends_frame(:line_break)
  board.uart.peer_sends("d")
  board.uart.peer_sends_frame(:bad_stop_bit('e'))
  board.settle()
  expect board.bytes_read() == "abd".bytes
  expect board.faults() == [
    Report { position: 2, event: :fault(:parity_error('c')) },
    Report { position: 3, event: :fault(:line_break) },
    Report { position: 4, event: :fault(:framing_error('e')) },
  ]
}

test "a loss at the very end of the traffic is marked" {
  var board = Board.new()
  board.uart.peer_sends(counting(20))
  board.uart.advance(200)
  board.settle()
  expect board.bytes_read() == counting(16)
  expect board.faults() == [Report { position: 16, event: :fault(:overrun) }]
}

test "a loss in the middle of the handler is marked where it happened" {
  // The handler is held up after it has read the status and this many entries.
  taken = each(0..14)
  var board = Board.new()
  board.uart.peer_sends(counting(50))
  board.uart.advance(140)
  for _ in 0..=taken { board.uart.stall_next_access(0) }
  board.uart.stall_next_access(200)
  board.interrupt()
  board.settle()
  expect board.faults() == [Report { position: 16 + taken, event: :fault(:overrun) }]
  expect board.bytes_read() == counting(16 + taken) + counting(50)[34..]
}

test "a caller that stops reading loses nothing until both buffers are full" {
  var board = Board.new()
  board.uart.peer_sends(counting(60))
  board.run(1000)

  // An interrupt that stayed on would starve the caller.
  expect not board.uart.is_interrupting()

  board.uart.peer_sends("z")
  board.settle()
  expect board.bytes_read() == counting(48) + ['z']
  expect board.faults() == [Report { position: 48, event: :fault(:overrun) }]
}

test "every place that a read frees can take another byte" {
  freed = each(1..=buffer_size)
  var board = Board.new()
  board.uart.peer_sends(counting(48 + freed + 1))
  board.run(480)
  expect board.read(freed)
  board.run((freed + 1) * 10)
  board.settle()
  expect board.bytes_read() == counting(48 + freed)
  expect board.faults() == [Report { position: 48 + freed, event: :fault(:overrun) }]
}

test "with prompt interrupts, the two buffers lose just what one queue of their size would" (
  seed: u64,
) {
  var rng = random.new(seed), board = Board.new(), kept = 0
  for _ in 0..400 {
    held = kept - board.reports.count(report => report.event is not :fault(:overrun))
    board.uart.peer_sends_frame(if rng.below(20) == 0 { :line_break } else { :byte('a') })
    board.run(if rng.below(10) == 0 { 60 } else { 10 })
    expect board.uart.arrivals.last()?.was_lost == (held == buffer_size + uart.queue_size)
    if held < buffer_size + uart.queue_size { kept += 1 }

    // The reader is a little slower than the line.
    if rng.below(8) == 0 { _ = board.read(rng.below(13)) }
  }
}
