// Flow control's promises and a plain model of RTS, checked on the wires under drawn traffic.

import random
import serialport { FlowControl, Level, Settings }
import ../uart { Parity }
import ./board { SizedBoard, boot_loaders_port, counting, port_with_rts, settings }
import ./late_traffic { LateTraffic }

// No test here asks for this speed, so the port only has it until the driver first sets one.
const boot_divisor: uart.Divisor = 3

type RtsModel { stop_mark: Int, is_on: Bool = true }

// Call this after each interrupt and each read, and after the call that sets the first speed.
fn RtsModel.check<n>(edit self, edit board: SizedBoard<n>) {
  in_port = board.entries_in_port()
  taken = board.places_taken()
  if taken >= @stop_mark { @is_on = false }
  if 2 * taken <= @stop_mark and in_port == 0 and board.uart.divisor != boot_divisor {
    @is_on = true
  }

  expect board.uart.is_rts_on == @is_on and board.driver.is_holding_peer_off() == not @is_on
}

// Runs a peer that keeps within the allowance, and a reader that's often far behind.
fn run_with_slow_reader<n>(
  seed: u64,
  highest_level: Level,
  parity: Parity,
  bytes_late: Size,
) -> SizedBoard<n> {
  var rng = random.new(seed)
  allowance = 1 + rng.below(n - 1)
  flow_control = FlowControl { allowance }
  var board = SizedBoard<n>.new(Settings { ..settings, parity, highest_level, flow_control })
  var model = RtsModel { stop_mark: n - allowance }, read_period = 1
  var traffic = LateTraffic {
    longest_delay: bytes_late * board.uart.frame_bits(),
    has_breaks: true,
  }

  board.uart.peer_obeys_rts(allowance)
  for _ in 0..80 {
    match rng.below(14) {
      0..=8 => traffic.act(edit board, edit rng)
      9 => board.uart.peer_sets_cts(not board.uart.is_cts_on)
      10 => board.uart.peer_obeys_rts(allowance)
      11 => board.uart.peer_obeys_rts(rng.below(allowance + 1))
      else => read_period = 1 + rng.below(600)
    }

    for _ in 0..rng.below(400) {
      interrupts = board.interrupts
      board.run(1)
      if board.interrupts > interrupts { model.check(edit board) }
      if rng.below(read_period) == 0 {
        _ = board.read(rng.below(n + 1))
        model.check(edit board)
      }

      expect board.uart.is_rts_on == model.is_on
    }
  }

  board.uart.peer_sets_cts(true)
  traffic.expect_nothing_lost(edit board)
  expect board.uart.is_rts_on
  board
}

test "however slowly the caller reads, a peer that keeps within the allowance loses nothing" (
  seed: u64,
  highest_level: Level,
  parity: Parity,
) {
  _ = run_with_slow_reader<16>(seed, highest_level, parity, bytes_late: 14 - highest_level)
  _ = run_with_slow_reader<32>(seed, highest_level, parity, bytes_late: 14 - highest_level)
}

test "holding the peer off never makes an interrupt seem later than it was" (seed: u64) {
  bytes_late = each(0, 1, 2)
  var board = run_with_slow_reader<32>(seed, 14, :no_parity, bytes_late)

  // This stream is too short for a remembered delay to fade.
  board.latency = 0
  board.receive_burst(counting(200))
  expect board.uart.trigger_level >= 14 - bytes_late
}

test "whatever happens while opening waits, RTS is off until a speed is set, and then comes on" (
  seed: u64,
) {
  var rng = random.new(seed +% u64(each(0..10)))
  var port = port_with_rts(rng.below(2) == 0, boot_loaders_port(16, boot_divisor))

  // The peer may be sending already, and may take a while to stop.
  port.peer_obeys_rts(rng.below(30))
  port.peer_sends(counting(rng.below(30)))
  port.advance(rng.below(170))

  allowance = 1 + rng.below(15)
  var board =
    SizedBoard<16>.with_port(port, Settings { ..settings, flow_control: FlowControl { allowance } })
  var model = RtsModel { stop_mark: 16 - allowance, is_on: false }
  model.check(edit board)
  for _ in 0..30 {
    board.uart.advance(rng.below(20))
    was_waiting = board.uart.divisor == boot_divisor
    call = rng.below(4)
    match call {
      0 => board.interrupt()
      1 => _ = board.read(rng.below(8))
      2 => _ = board.cancel_sending()
      else => board.set_speed(if rng.below(2) == 0 { 9600 } else { 115_200 })
    }

    is_waiting = board.uart.divisor == boot_divisor
    if call < 2 or is_waiting != was_waiting { model.check(edit board) }
    expect board.uart.is_rts_on == model.is_on and not (is_waiting and board.uart.is_rts_on)
  }

  board.uart.peer_sends(counting(20))
  board.settle()
  expect board.uart.is_rts_on and board.reports == board.expected_reports()
}
