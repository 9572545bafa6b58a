// Interrupts in the middle of a stream, each served this many bytes late.
fn Tuner.stream(edit self, interrupts: Int, delay: Int) {
  for _ in 0..interrupts { @observe(Batch { size: @level + delay }) }
}

fn tuner_at_top() -> Tuner {
  var tuner = Tuner.new()
  tuner.stream(13, delay: 0)
  tuner
}

expect tuner_at_top().level == 14

test "a delay is forgotten a byte at a time" {
  var tuner = tuner_at_top()
  tuner.stream(1, delay: 2)
  tuner.stream(255, delay: 0)
  expect tuner.level == 12
  tuner.stream(1, delay: 0)
  expect tuner.level == 13
  tuner.stream(256, delay: 0)
  expect tuner.level == 14
}

test "a delay that keeps coming back is never forgotten" {
  var tuner = tuner_at_top()
  for _ in 0..10 {
    tuner.stream(1, delay: 2)
    tuner.stream(200, delay: 0)
    expect tuner.level == 12
  }
}

test "four short bursts in a row lower the level to the longest of them" {
  var tuner = tuner_at_top()
  for size in [9, 9, 9, 14, 2, 5, 3] { tuner.observe(Batch { size, starts_burst: true }) }
  expect tuner.level == 14
  tuner.observe(Batch { size: 1, starts_burst: true })
  expect tuner.level == 5
}
