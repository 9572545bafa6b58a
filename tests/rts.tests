// With flow control, the driver makes the peer wait for a caller that's behind.

import serialport { Level, Settings }
import ./board {
  LargeBoard, Report, SizedBoard, boot_loaders_port, counting, flow_settings, port_with_rts,
}

// A newly opened port, whose peer has that many bytes to send and obeys RTS.
fn upload_of(size: Size, highest_level: Level = 14, frames_to_stop: Size = 17) -> LargeBoard {
  var board = LargeBoard.new(Settings { ..flow_settings, highest_level })
  board.uart.peer_sets_cts(true)
  board.uart.peer_obeys_rts(frames_to_stop)
  board.uart.peer_sends(counting(size))
  board
}

fn SizedBoard.run_until_taken(edit self, places: Size) {
  while @places_taken() < places {
    expect @uart.is_rts_on and not @driver.is_holding_peer_off()
    @run(1)
  }

  expect @places_taken() == places
}

test "a caller that stops reading loses nothing" {
  var board = upload_of(1000)
  board.run_until_taken(246)
  expect not board.uart.is_rts_on
  board.run(10_000)
  expect board.places_taken() == 256 and board.entries_in_port() == 7
  expect board.driver.is_holding_peer_off() and not board.uart.is_interrupting()

  board.settle()
  expect board.bytes_read() == counting(1000) and board.faults() == []
  expect not board.driver.is_holding_peer_off() and board.uart.trigger_level == 14
}

test "a peer that ignores RTS has its loss marked" {
  var board = LargeBoard.new(flow_settings)
  board.uart.peer_sends(counting(300))
  board.run(3000)
  board.settle()
  expect board.bytes_read() == counting(272)
  expect board.faults() == [Report { position: 272, event: :fault(:overrun) }]
}

test "RTS goes off at the stop mark, and comes on at half of it" {
  var board = upload_of(1000, highest_level: 1, frames_to_stop: 1)
  board.run_until_taken(238)
  board.run_until_taken(239)
  expect not board.uart.is_rts_on
  board.run(10_000)
  expect board.places_taken() == 240 and board.entries_in_port() == 0
  expect board.read(120)
  expect not board.uart.is_rts_on
  expect board.read(1)
  expect board.uart.is_rts_on
}

test "spoiled bytes and breaks count towards the stop mark" {
  var board = upload_of(236, highest_level: 1)
  board.uart.peer_sends_frame(:bad_parity('a'))
  board.uart.peer_sends_frame(:bad_stop_bit('b'))
  board.uart.peer_sends_frame(:line_break)
  board.run_until_taken(239)
  expect not board.uart.is_rts_on
}

test "RTS stays off until the port has been emptied, so that a late interrupt loses nothing" {
  read_size = each(256, 64, 1)
  var board = upload_of(1000, highest_level: 6)
  board.run_until_taken(238)
  board.latency = 80
  board.run_until_taken(252)
  expect not board.uart.is_rts_on
  board.latency = 0
  board.run(10_000)
  expect board.places_taken() == 256 and board.entries_in_port() == 13

  while board.read(read_size) {}
  expect board.bytes_read() == counting(256) and not board.uart.is_rts_on
  board.uart.advance(80)
  board.interrupt()
  expect board.places_taken() == 13 and board.uart.is_rts_on and board.uart.trigger_level == 6

  board.settle()
  expect board.bytes_read() == counting(1000) and board.faults() == []
  expect board.uart.trigger_level == 6
}

test "an upload loses nothing while the caller erases flash" {
  var board = upload_of(65_536)
  for _ in 0..16 {
    board.keep_up(40_960)
    board.run(5184)
  }

  expect board.bytes_read() == counting(65_536) and board.faults() == []
  expect board.uart.trigger_level == 14
}

test "a new speed leaves RTS as it was, between the two marks" {
  is_held_off = each(true, false)
  var board = upload_of(if is_held_off { 240 } else { 200 })
  board.run(3000)
  expect board.read(40)
  board.write_all(counting(each(0, 40)))
  board.set_speed(9600)
  board.run(1000)
  expect board.uart.divisor == 12 and board.uart.is_rts_on == not is_held_off
}

test "without flow control, RTS stays as it was" {
  was_on = each(true, false)
  var board = LargeBoard.with_port(port_with_rts(was_on, boot_loaders_port(each(0, 16))))
  board.uart.peer_sends(counting(300))
  board.run(3000)
  expect board.uart.is_rts_on == was_on and not board.driver.is_holding_peer_off()
  board.settle()
  expect board.uart.is_rts_on == was_on
}
