// A caller that knows its worst delay caps the trigger level.

import random
import serialport { Level, Settings }
import ../uart
import ./board { LargeBoard, SizedBoard, counting, settings }
import ./late_traffic { LateTraffic }

fn capped_at(highest_level: Level) -> LargeBoard {
  LargeBoard.new(Settings { ..settings, highest_level })
}

test "a stream brings the level to the highest, and then takes an interrupt for each batch" {
  var board = capped_at(6)
  board.uart.peer_sends(counting(616))
  board.keep_up(160)
  expect board.interrupts == 6 and board.bytes_read() == counting(16)
  board.settle()
  expect board.interrupts == 106 and board.bytes_read() == counting(616)
  expect board.uart.trigger_level == 6 and board.peak_level == 6
}

fn SizedBoard.receive_with_a_delay_each_second(edit self) {
  @uart.peer_sends(counting(70_000))
  for second in 1..=5 {
    @keep_up(second * 115_200 - @elapsed_bits)
    @serve_one_late(80)
  }

  @settle()
}

test "a delay that comes back after it has faded loses nothing, if the highest level allows for it" {
  var board = capped_at(6)
  board.receive_with_a_delay_each_second()
  expect board.bytes_read() == counting(70_000) and board.faults() == [] and board.peak_level == 6
}

test "with no setting, that delay loses bytes every time" {
  var board = LargeBoard.new()
  board.receive_with_a_delay_each_second()
  expect board.faults().size == 5 and board.faults().all(fault => fault.event is :fault(:overrun))
  expect board.reports == board.expected_reports()
}

test "the highest level and a remembered delay don't add up" {
  var board = capped_at(10)
  board.uart.peer_sends(counting(20_000))
  board.keep_up(10_000)
  expect board.uart.trigger_level == 10
  board.serve_one_late(30)
  expect board.uart.trigger_level == 10

  board.keep_up(10_000)
  board.serve_one_late(60)
  expect board.uart.trigger_level == 8

  board.settle()
  expect board.bytes_read() == counting(20_000) and board.faults() == []
  expect board.uart.trigger_level == 10 and board.peak_level == 10
}

test "the level follows the length of bursts, up to the highest" {
  var board = capped_at(8)
  for _ in 0..50 { board.receive_burst(counting(5)) }
  expect board.uart.trigger_level == 5
  for _ in 0..50 { board.receive_burst(counting(12)) }
  expect board.uart.trigger_level == 8 and board.peak_level == 8
}

test "a new speed keeps the highest level, whether it has to wait or is set at once" {
  unsent = each(40, 0)
  var board = capped_at(6)
  board.receive_burst(counting(200))
  expect board.uart.trigger_level == 6

  board.write_all(counting(unsent))
  board.set_speed(9600)
  expect board.driver.is_changing_speed() == (unsent > 0)
  board.settle()
  expect board.uart.divisor == 12 and board.uart.trigger_level == 1

  board.receive_burst(counting(1000))
  expect board.uart.trigger_level == 6 and board.peak_level == 6
}

test "a highest level of 1 costs an interrupt for every byte" {
  var board = capped_at(1)
  board.receive_burst(counting(100))
  expect board.interrupts == 100 and board.bytes_read() == counting(100) and board.peak_level == 1
}

test "the highest level is 14 unless the caller chooses another" {
  var board = if each(true, false) { capped_at(14) } else { LargeBoard.new() }
  board.receive_burst(counting(200))
  expect board.uart.trigger_level == 14
}

test "no delay within 14 less the highest level loses anything, however sudden it is" (
  seed: u64,
  highest_level: Level,
  parity: uart.Parity,
) {
  // These are the smallest buffers that a caller can choose.
  var rng = random.new(seed)
  var board = SizedBoard<16>.new(Settings { ..settings, parity, highest_level })
  var traffic = LateTraffic { longest_delay: (14 - highest_level) * board.uart.frame_bits() }
  for _ in 0..60 {
    // A delay is only sudden after prompt interrupts, so there are more of those here.
    if rng.below(10) == 0 { board.latency = 0 } else { traffic.act(edit board, edit rng) }
    board.keep_up(rng.below(400))
  }

  traffic.expect_nothing_lost(edit board)
  expect board.faults() == [] and board.peak_level <= highest_level
}

test "the longest of those delays loses nothing when it's the first that the driver has seen" {
  highest_level = Level(each(1..=14))
  var board = capped_at(highest_level)
  board.uart.peer_sends(counting(400))
  board.keep_up(2000)
  expect board.uart.trigger_level == highest_level
  board.serve_one_late((14 - highest_level) * 10)
  board.settle()
  expect board.bytes_read() == counting(400) and board.faults() == []
  expect board.uart.trigger_level == highest_level
}

// test/refused_levels.sh has the callers that don't check first.
test "a caller can check a highest level that it has worked out" {
  wanted = each(-1..=17)
  expect Level.of(wanted).map(level => Int(level))
    == if 1 <= wanted <= 14 { some(wanted) } else { none }
}
