// Compares the trigger level with how late each interrupt really was, which only the test knows.

import random
import ../uart
import ./board { Board, SizedBoard, counting }

// Lets a bit's time pass. If the port interrupts, this serves it late, and checks that the same
// delay couldn't fill the queue at the new level.
fn SizedBoard.tick_and_check(edit self, latency: Size) {
  @uart.advance(1)
  if not @uart.is_interrupting() { return }

  held = @entries_in_port()
  earlier_arrivals = @uart.arrivals.size
  @uart.advance(latency)

  // A queue that's nearly full already can't show how many more bytes arrived.
  arrived = if held <= 13 {
    @uart.arrivals.size - earlier_arrivals
  } else {
    @entries_in_port() - held
  }

  @interrupt()
  expect @uart.trigger_level == 1 or @uart.trigger_level + arrived < uart.queue_size
}

test "however a stream is read, the level leaves room for each delay to happen again" (seed: u64) {
  var rng = random.new(seed), board = Board.new()
  board.receive_burst(counting(rng.below(200)))
  board.uart.peer_sends(counting(400))

  // The reader starts behind, and then takes records at about the speed of the line.
  record_size = 1 + rng.below(16)
  board.run(rng.below(500))
  var latency = 0
  for _ in 0..3000 {
    if rng.below(300) == 0 { latency = rng.below(170) }
    if rng.below(10 * record_size) == 0 { _ = board.read(record_size) }
    if rng.below(2000) == 0 { board.change_speed() }
    board.tick_and_check(latency)
  }
}

// Bursts of any length, with pauses that may or may not be long enough to count as a silence.
fn SizedBoard.peer_sends_bursts(edit self, edit rng: random.Rng) {
  longest = 1 + rng.below(30)
  for _ in 0..30 {
    @uart.peer_sends(counting(1 + rng.below(longest)))
    @uart.peer_pauses(rng.below(120))
  }
}

test "whatever an interrupt was for, the level leaves room for its delay to happen again" (
  seed: u64,
) {
  var rng = random.new(seed), board = Board.new(), latency = 0
  board.receive_burst(counting(rng.below(200)))
  board.peer_sends_bursts(edit rng)
  while not board.uart.is_quiet() {
    if rng.below(300) == 0 { latency = rng.below(170) }
    board.tick_and_check(latency)
    while board.read(16) {}
  }
}

test "whatever the bursts, a delay isn't taken for a longer one" (seed: u64) {
  var rng = random.new(seed), board = Board.new()
  board.receive_burst(counting(rng.below(200)))

  // These are too short for an overrun, which would hide their length.
  board.latency = rng.below(30)
  board.peer_sends_bursts(edit rng)
  board.settle()
  board.receive_burst(counting(200))
  expect board.uart.trigger_level == 14 - board.latency / 10
}

test "however the traffic is read, interrupts that are served within a frame aren't taken for late" (
  seed: u64,
) {
  var rng = random.new(seed), board = Board.new()
  board.receive_burst(counting(rng.below(200)))
  board.latency = rng.below(10)
  for _ in 0..200 {
    match rng.below(10) {
      0 => board.uart.peer_sends(counting(rng.below(60)))
      1 => board.uart.peer_pauses(rng.below(80))
      2..=5 => _ = board.read(rng.below(20))
      else => board.run(rng.below(100))
    }
  }

  board.settle()
  board.receive_burst(counting(200))
  expect board.uart.trigger_level == 14
}

test "wherever a delay falls, a loss that isn't the reader's doing drops the level to 1" (
  seed: u64,
) {
  var rng = random.new(seed), board = Board.new()
  board.receive_burst(counting(200))
  board.uart.peer_sends(counting(300))
  behind = rng.below(44)
  while board.faults() == [] and board.uart.arrivals.size < 500 {
    board.uart.advance(1)
    if board.uart.is_interrupting() {
      // The delay comes before any one of the register accesses that follow.
      if rng.below(4) == 0 {
        for _ in 0..rng.below(4) { board.uart.stall_next_access(0) }
        board.uart.stall_next_access(rng.below(60))
      }

      board.interrupt()
    }

    if board.uart.arrivals.size - board.reports.size > behind {
      _ = board.read(1)

      // If the port is full as the driver turns back to it, the reader may be to blame.
      if board.entries_in_port() == uart.queue_size { return }
    }
  }

  expect board.faults() == [] or board.uart.trigger_level == 1
}
