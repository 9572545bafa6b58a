import random

// Interrupts in the middle of a stream, each served this many bytes late.
fn Tuner.stream(edit self, interrupts: Int, delay: Int) {
  for _ in 0..interrupts { @observe(Batch { size: @level + delay }) }
}

fn tuner_at_top(highest_level: Level = 14) -> Tuner {
  var tuner = Tuner.new(highest_level)
  tuner.stream(13, delay: 0)
  tuner
}

expect tuner_at_top().level == 14

test "a delay is forgotten a byte at a time" {
  var tuner = tuner_at_top()
  tuner.stream(1, delay: 2)
  tuner.stream(255, delay: 0)
  expect tuner.level == 12
  tuner.stream(1, delay: 0)
  expect tuner.level == 13
  tuner.stream(256, delay: 0)
  expect tuner.level == 14
}

test "a delay that keeps coming back is never forgotten" {
  var tuner = tuner_at_top()
  for _ in 0..10 {
    tuner.stream(1, delay: 2)
    tuner.stream(200, delay: 0)
    expect tuner.level == 12
  }
}

test "four short bursts in a row lower the level to the longest of them" {
  var tuner = tuner_at_top()
  for size in [9, 9, 9, 14, 2, 5, 3] { tuner.observe(Batch { size, starts_burst: true }) }
  expect tuner.level == 14
  tuner.observe(Batch { size: 1, starts_burst: true })
  expect tuner.level == 5
}

// The rules in README.md's "The trigger level", worked out from the whole history.
type Model {
  highest_level: Int,
  level: Int = 1,
  batches: Int = 0,
  delays: List<(Int, Int)> = [],
  short_bursts: List<Int> = [],
}

fn Model.observe(edit self, batch: Batch) {
  late_entries = List
    .filled_by(batch.size, at => at)
    .count(at => (at >= @level or at >= batch.before_silence) and at > batch.backlog)

  if batch.backlog == 0 {
    @batches += 1
    @follow_bursts(batch)
  }

  @delays.push((@batches, if batch.overran { 13 } else { min(late_entries, 13) }))
  for (seen_at, delay) in @delays {
    @level = min(@level, 14 - max(delay - (@batches - seen_at) / 256, 0))
  }

  @level = min(@level, @highest_level)
}

fn Model.follow_bursts(edit self, batch: Batch) {
  if batch.starts_burst and batch.size < @level {
    @short_bursts.push(batch.size)
  } else {
    @short_bursts.clear()
  }

  if not batch.starts_burst { @level += 1 }
  if @short_bursts.size == 4 {
    @level = min(@level, @short_bursts.max() else panic("there are four"))
    @short_bursts.clear()
  }
}

test "the level follows the rules through long runs, with rare delays" {
  highest_level = each(Level(14), 9, 3)
  var rng = random.new(each(0..12))
  var tuner = Tuner.new(highest_level), model = Model { highest_level }
  for _ in 0..100 {
    // Each kind of traffic lasts for a while, or the level would never settle.
    is_stream = rng.below(2) == 0
    longest = 1 + rng.below(14)
    for _ in 0..rng.below(30) {
      size = if rng.below(200) == 0 {
        tuner.level + rng.below(17 - tuner.level)
      } else if is_stream {
        tuner.level
      } else {
        min(1 + rng.below(longest), tuner.level)
      }

      backlog = if rng.below(20) == 0 { rng.below(size + 1) } else { 0 }
      before_silence = if rng.below(200) == 0 { 1 + rng.below(size) } else { 16 }
      batch = Batch {
        size,
        backlog,
        before_silence,
        starts_burst: not is_stream,
        overran: rng.below(3000) == 0,
      }

      tuner.observe(batch)
      model.observe(batch)
      expect tuner.level == model.level
    }
  }
}

test "the level follows the rules for any batches" (batches: List<Batch>) {
  is_plain = each(true, false)
  highest_level = Level(each(1..=14))
  var tuner = tuner_at_top(highest_level), model = Model { highest_level, level: highest_level }
  for drawn in batches {
    // Most real batches have no backlog and no silence, but few generated ones would.
    batch = if is_plain { Batch { ..drawn, backlog: 0, before_silence: 16 } } else { drawn }
    tuner.observe(batch)
    model.observe(batch)
    expect tuner.level == model.level
  }
}
