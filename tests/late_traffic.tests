// Drawn traffic for the tests that nothing is lost, with interrupts up to as late as is allowed.

import random
import ./board { SizedBoard, counting }

pub type LateTraffic {
  pub longest_delay: Size,
  pub has_breaks: Bool = false,
  pub frames_sent: Int = 0,
}

// Has the peer, the application or the processor do one thing. It lets no time pass.
pub fn LateTraffic.act<n>(edit self, edit board: SizedBoard<n>, edit rng: random.Rng) {
  match rng.below(9) {
    0..=2 => for byte in counting(rng.below(150)) {
      board.uart.peer_sends_frame(
        if @has_breaks and byte == 20 { :line_break } else { :byte(byte) }
      )
      @frames_sent += 1
    }
    3 => board.uart.peer_pauses(rng.below(120))
    4 => _ = board.write(counting(rng.below(40)))
    5 => if rng.below(4) == 0 { board.change_speed() }
    6 => board.latency = @longest_delay
    7 => board.latency = rng.below(@longest_delay + 1)
    else => board.latency = 0
  }
}

pub fn LateTraffic.expect_nothing_lost<n>(self, edit board: SizedBoard<n>) {
  board.settle()
  expect board.uart.arrivals.size == @frames_sent
  expect board.uart.arrivals.all(arrival => not arrival.was_lost)
  expect board.reports == board.expected_reports()
}
