// Chooses the receive queue's trigger level from what each interrupt finds there.
//
// A high level saves interrupts. But it leaves less room for the bytes that arrive while one waits,
// and a burst that's too short to reach it sits there until the silence. So the level follows the
// length of the bursts, under a ceiling that's set by the worst recent delay or by the caller.

import ./uart { queue_size }

// These are left for a delay that's a little worse than any so far.
pub const spare_places = 2

pub const max_level = queue_size - spare_places

// A delay is forgotten by one byte after this many interrupts that were served sooner.
const patience = 256

// This many short bursts in a row lower the level. One alone says little about the traffic.
const short_bursts_needed = 4

pub type Level = Int where 1 <= it <= max_level

// The number of bytes that arrived between an interrupt and its handler.
type Delay = Int where 0 <= it < max_level

// A number of entries that the port's receive queue could hold.
pub type EntryCount = Int where 0 <= it <= queue_size

// What one interrupt found in the queue.
pub data Batch {
  size: Int,

  // How many entries were already in the queue when its interrupt was turned on, or when tuning
  // began. They say nothing about how late the handler is.
  backlog: EntryCount = 0,

  // How many entries came before the first silence that's known to lie between two of them.
  before_silence: Size = queue_size,
  starts_burst: Bool = false,
  overran: Bool = false,
} where 1 <= size <= queue_size

// It starts at the safest level, so that it learns of delays before they can lose anything.
pub type Tuner {
  pub readonly level: Level = 1,
  pub readonly highest_level: Level,
  worst_delay: Delay = 0,
  prompt_interrupts: Size = 0,
  short_bursts: Size = 0,
  longest_short_burst: Level = 1,
} where prompt_interrupts < patience and short_bursts < short_bursts_needed
  claim @level <= @highest_level

pub fn Tuner.new(highest_level: Level) -> Tuner {
  claim result.level == 1 and result.caution() == 0 and result.highest_level == highest_level

  Tuner { highest_level }
}

pub fn Tuner.observe(edit self, batch: Batch) {
  spec late = (old self).lateness(batch.size, batch.backlog, batch.before_silence)

  claim leaves_room(late, @level)
  claim if batch.overran { @level == 1 }
  claim @highest_level == old @highest_level

  // One good interrupt never undoes what was learned from a late one.
  claim @level <= old @level + 1
  claim @has_learned(old self, late, batch.backlog, batch.overran) and @level <= @ceiling()
  claim if batch.backlog > 0 {
    @level == min(old @level, @ceiling())
  } else if not batch.starts_burst {
    @level == min(old @level + 1, @ceiling())
  }

  // A backlog leaves less room for a delay to show, so it's no evidence that the level can rise.
  delay = @delay_of(batch)
  if delay >= @worst_delay {
    @worst_delay = delay
    @prompt_interrupts = 0
  } else if batch.backlog == 0 {
    @fade_delay()
  }

  wanted = if batch.backlog == 0 { @level_for_traffic(batch) } else { @level }
  @level = min(wanted, max_level - @worst_delay)
}

// How many of the `found` entries came after the level or a silence had called for an interrupt,
// leaving out a backlog and the entry after it.
pub spec fn Tuner.lateness(self, found: Int, backlog: Int, before_silence: Int) -> Int {
  min(max(found - @level, found - before_silence), found - backlog - 1)
}

// If an interrupt at `level` is this many bytes late, it will still find two places free, or else
// no level would.
pub spec fn leaves_room(late: Int, level: Int) -> Bool { level + late <= 14 or level == 1 }

// The worst recent delay, in 256ths of a byte.
pub spec fn Tuner.caution(self) -> Int { 256 * @worst_delay - @prompt_interrupts }

// The highest level that the caller allows, and at which that delay would leave two places free.
pub spec fn Tuner.ceiling(self) -> Int { min(@highest_level, 14 - @caution().ceil_div(256)) }

// A delay counts in full at once, and fades by a 256th of a byte with each later batch that has no
// backlog.
pub spec fn Tuner.has_learned(self, before: Tuner, late: Int, backlog: Int, overran: Bool) -> Bool {
  delay = if overran { 13 } else { min(max(late, 0), 13) }
  @caution() == max(before.caution() - (if backlog == 0 { 1 } else { 0 }), 256 * delay)
}

fn Tuner.delay_of(self, batch: Batch) -> Delay {
  // An overrun hides how long the delay was, so it counts as the longest.
  longest = max_level - 1
  if batch.overran { return longest }

  // The port interrupted at the level or at a silence, whichever came first. But the entry after a
  // backlog may have been about to arrive, however prompt the handler was.
  due_at = max(min(@level, batch.before_silence), batch.backlog + 1)
  (batch.size - due_at).clamp(0, longest)
}

fn Tuner.fade_delay(edit self) {
  require @worst_delay > 0

  if @prompt_interrupts + 1 < patience {
    @prompt_interrupts += 1
  } else {
    @worst_delay -= 1
    @prompt_interrupts = 0
  }
}

// The result is a Level, and not an Int, so that an importer's release can prove the guard in
// `observe` without the claims.
fn Tuner.level_for_traffic(edit self, batch: Batch) -> Level {
  is_short_burst = batch.starts_burst and batch.size < @level
  if not is_short_burst {
    @short_bursts = 0

    // A burst that needs a second interrupt is longer than the level. Nothing else raises it.
    return if batch.starts_burst { @level } else { min(@level + 1, @highest_level) }
  }

  @longest_short_burst = max(batch.size, if @short_bursts > 0 { @longest_short_burst } else { 1 })
  if @short_bursts + 1 < short_bursts_needed {
    @short_bursts += 1
    return @level
  }

  @short_bursts = 0
  min(@longest_short_burst, @level)
}
