// The peer, the application and the interrupt handler all act at once, in a generated order.

import random
import serialport { Level, Settings }
import ../simulator { Departure, Frame }
import ./board { Board, buffer_size, flow_settings, port_with_rts, settings }

table Speed | baud: u32 | divisor: u16 {
  slow      | 9600      | 12
  medium    | 57_600    | 2
  fast      | 115_200   | 1
}

type Step =
  | peer_sends(u8)
  | peer_sends_frame(Frame)
  | peer_pauses(u8)
  | peer_sets_cts(Bool)
  | peer_obeys_rts(u8)
  | run(u8)
  | set_latency(u8)
  | stall(u8, u8)
  | spurious_interrupt
  | read(u8)
  | write(u8)
  | cancel_sending
  | ask_if_finished
  | set_speed(Speed)

// What the application has been promised.
type Promised { divisor: u16 = 1, departures: List<Departure> = [], next_byte: u8 = 0 }

fn Promised.fresh_bytes(edit self, count: Size) -> List<u8> {
  first = @next_byte
  @next_byte = first +% u8.wrap(count)
  List.filled_by(count, at => first +% u8.wrap(at))
}

fn take_step(edit board: Board, edit promised: Promised, step: Step) {
  match step {
    :peer_sends(count) => board.uart.peer_sends(promised.fresh_bytes(count % 64))
    :peer_sends_frame(frame) => board.uart.peer_sends_frame(frame)
    :peer_pauses(bits) => board.uart.peer_pauses(bits)
    :peer_sets_cts(is_on) => board.uart.peer_sets_cts(is_on)
    :peer_obeys_rts(frames) => board.uart.peer_obeys_rts(frames)
    :run(frames) => board.run(Int(frames) * 3)
    :set_latency(bits) => board.latency = bits
    :stall(accesses, bits) => {
      for _ in 0..accesses % 20 { board.uart.stall_next_access(0) }
      board.uart.stall_next_access(bits)
    }
    :spurious_interrupt => board.interrupt()
    :read(size) => _ = board.read(size % 40)
    :write(count) => {
      bytes = promised.fresh_bytes(count % 64)
      for byte in bytes[..board.write(bytes)] {
        promised.departures.push(Departure { byte, divisor: promised.divisor })
      }
    }
    :cancel_sending => {
      promised.departures.truncate(promised.departures.size - board.cancel_sending())
      expect promised.departures.size - board.uart.departures.size <= 17
      expect not board.driver.is_waiting_for_cts()
      expect board.driver.is_changing_speed() or board.driver.send_room() == buffer_size
    }
    :ask_if_finished => {
      has_finished = board.has_finished_sending()
      expect has_finished == (board.uart.departures == promised.departures)
    }
    :set_speed(speed) => {
      is_change = speed.divisor != board.uart.divisor
      level = board.uart.trigger_level
      board.set_speed(speed.baud)
      if not is_change {
        expect not board.driver.is_changing_speed() and board.uart.trigger_level == level
      }

      promised.divisor = speed.divisor
    }
  }
}

// Runs the steps, and compares what the application saw with what happened on the wires.
fn run_and_compare(steps: [Step], highest_level: Level = 14, chosen: Settings = settings) -> Board {
  // A driver without flow control leaves this on, so that a peer that obeys it can still send.
  port = port_with_rts(true)
  var board = Board.with_port(port, Settings { ..chosen, highest_level }), promised = Promised {}
  var sent_with_cts_on = 0
  obeys_cts = chosen.flow_control is not none
  for step in steps {
    take_step(edit board, edit promised, step)
    expect board.uart.trigger_level == board.driver.trigger_level()
    expect board.uart.trigger_level <= highest_level
    if board.uart.is_cts_on { sent_with_cts_on = board.uart.departures.size }
    if obeys_cts { expect board.uart.departures.size - sent_with_cts_on <= 17 }
  }

  // Interrupts alone have to send what CTS was holding up.
  if obeys_cts {
    board.uart.peer_sets_cts(true)
    board.run(2000)
    expect board.uart.departures == promised.departures
  }

  board.settle()
  expect board.reports == board.expected_reports() and board.peak_level <= highest_level
  expect board.uart.departures == promised.departures
  expect board.uart.divisor == promised.divisor and not board.driver.is_changing_speed()
  board
}

test "whatever happens, the application sees what happened on the wires" (steps: List<Step>) {
  _ = run_and_compare(steps)
}

test "with any highest level, the application sees what happened, and the level is never passed" (
  steps: List<Step>,
  highest_level: Level,
) {
  _ = run_and_compare(steps, highest_level)
}

test "with flow control, the application sees what happened, whether or not the peer obeys RTS" (
  steps: List<Step>,
  frames_to_stop: u8?,
) {
  first: List<Step> = if frames_to_stop is some(frames) { [:peer_obeys_rts(frames)] } else { [] }
  _ = run_and_compare(first + steps, chosen: flow_settings)
}

fn random_step(edit rng: random.Rng) -> Step {
  byte = u8(rng.below(256))
  match rng.below(22) {
    0 | 1 => :peer_sends(byte)
    2 => :peer_sends_frame(:bad_parity(byte))
    3 => :peer_sends_frame(if byte < 128 { :line_break } else { :bad_stop_bit(byte) })
    4 => :peer_pauses(byte)
    5 => :set_latency(if byte < 128 { 0 } else { u8(rng.below(256)) })
    6 => :stall(byte, u8(rng.below(256)))
    7 => :spurious_interrupt
    8 => if byte < 48 { :set_speed(Speed.all[byte % 3]) } else { :write(byte) }
    9..=12 => :run(byte)
    13 | 14 => :ask_if_finished
    else => :read(byte)
  }
}

// The kinds of step that only some long runs have, and how rarely each comes.
table Extra      | one_in: Int {
  cts_changes    | 10
  peer_obeys_rts | 100
  cancelling     | 10
}

fn random_extra_step(edit rng: random.Rng, extra: Extra) -> Step {
  match extra {
    :cts_changes => :peer_sets_cts(rng.below(2) == 0)
    :peer_obeys_rts => :peer_obeys_rts(u8(rng.below(60)))
    :cancelling => :cancel_sending
  }
}

// Generated lists are short, and seldom fill a buffer.
fn long_run(
  seed: Int,
  extras: [Extra],
  highest_level: Level = 14,
  chosen: Settings = settings,
) -> Board {
  var rng = random.new(seed), steps = List<Step>()
  for _ in 0..2000 {
    for extra in extras {
      if rng.below(extra.one_in) == 0 { steps.push(random_extra_step(edit rng, extra)) }
    }

    steps.push(random_step(edit rng))
  }

  board = run_and_compare(steps, highest_level, chosen)
  expect board.bytes_read().size >= 1000 and board.bytes_sent().size >= 500
  board
}

fn overruns(board: Board) -> Int {
  board.faults().count(report => report.event is :fault(:overrun))
}

test "in a long run with many losses, the application sees what happened on the wires" {
  expect overruns(long_run(each(0..20), [], highest_level: each(Level(14), 4))) >= 10
}

test "in a long run where CTS comes and goes, the application sees what happened on the wires" {
  expect overruns(long_run(each(0..20), [:cts_changes, :peer_obeys_rts], chosen: flow_settings))
    >= 10
}

test "in a long run with cancelling, the application sees what happened on the wires" {
  _ = long_run(each(0..20), [:cts_changes, :cancelling], chosen: each(settings, flow_settings))
}
