// Decides when the peer may send, and sets the RTS wire to match. Without flow control, the peer
// always may, and the wire is never touched.
//
// `taken` is the number of the inbox's places that are taken, and `waiting` the number of entries
// that the call saw in the port and left there.

import ./tuner { EntryCount }
import ./uart { Uart }

pub type Rts {
  // RTS goes off when this many places are taken. It's none without flow control.
  pub readonly stop_mark: Size?,
  pub readonly has_speed: Bool = false,
  pub readonly is_holding_peer_off: Bool,
}
  claim if @is_holding_peer_off { @stop_mark is not none }

fn Rts.should_go_off(self, taken: Int) -> Bool {
  not @is_holding_peer_off and @stop_mark is some(mark) and taken >= mark
}

// Until the driver has set a speed, the port would misread the peer. And entries that are waiting
// in the port use up the room that's kept there for a late interrupt, so the peer has to wait for
// the one that takes them. A silence will bring it, if nothing else does.
pub fn Rts.should_come_on(self, taken: Int, waiting: EntryCount) -> Bool {
  @is_holding_peer_off
    and @has_speed
    and @stop_mark is some(mark)
    and taken <= mark / 2
    and waiting == 0
}

// The wire isn't set until `start`.
pub fn Rts.new(stop_mark: Size?) -> Rts {
  Rts { stop_mark, is_holding_peer_off: stop_mark is not none }
}

// Sets the wire whichever way the rule goes, since it's as the port's last user left it.
pub fn Rts.start(edit self, has_speed: Bool, waiting: EntryCount) {
  if has_speed { @has_speed = true }
  if @stop_mark is not none { @set(@should_come_on(0, waiting)) }
}

pub fn Rts.update(edit self, taken: Int, waiting: EntryCount) {
  if @should_go_off(taken) { @set(false) } else { @turn_on_if_due(taken, waiting) }
}

pub fn Rts.turn_on_if_due(edit self, taken: Int, waiting: EntryCount) {
  if @should_come_on(taken, waiting) { @set(true) }
}

// Only the first speed matters. A peer that's waiting for it may cause no interrupt that would let
// it go, so this applies the rule at once.
pub fn Rts.note_new_speed(edit self, taken: Int, waiting: EntryCount) {
  if @has_speed { return }
  @has_speed = true
  @turn_on_if_due(taken, waiting)
}

// Callers test the stop mark itself, and not the settings or a field that the claims tie to it. An
// importer's release has to prove this guard again, and may not manage to use the claims.
fn Rts.set(edit self, is_on: Bool) {
  require @stop_mark is not none

  Uart.write_rts(is_on)
  @is_holding_peer_off = not is_on
}
