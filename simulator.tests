with Uart = Simulator.new()

test "the port interrupts at the trigger level" {
  Uart.write_trigger(3)
  Uart.write_interrupts(uart.on_receive)
  Uart.peer_sends("abc")
  Uart.advance(29)
  expect not Uart.is_interrupting()
  Uart.advance(1)
  expect Uart.is_interrupting() and Uart.read_status() == 3
  expect Uart.read_data() == 0x1061 and not Uart.is_interrupting()
}

test "the port interrupts after a silence, until its queue is emptied" {
  Uart.write_trigger(8)
  Uart.write_interrupts(uart.on_receive)
  Uart.peer_sends("a")
  Uart.advance(49)
  expect not Uart.is_interrupting()
  Uart.advance(1)
  expect Uart.is_interrupting()

  Uart.peer_sends("b")
  Uart.advance(10)
  expect Uart.read_data() == 0x1061 and Uart.is_interrupting()
  expect Uart.read_data() == 0x1062 and not Uart.is_interrupting()
}

test "an overrun is flagged on the last entry before it" {
  Uart.peer_sends([u8(7); 18])
  Uart.advance(180)
  expect Uart.read_status() == 16 and Uart.read_data() == 0x1007
  for _ in 0..14 { expect Uart.read_data() == 7 }
  expect Uart.read_data() == 0x807
  expect Uart.arrivals.count(arrival => arrival.was_lost) == 2
}

test "a byte is still being sent after the send queue is empty" {
  Uart.write_line(12, :even)
  Uart.write_interrupts(uart.on_send_done)
  Uart.write_data('a')
  expect Uart.read_status() == 0x100
  Uart.advance(10)
  expect Uart.read_status() == uart.status_shifting and not Uart.is_interrupting()
  Uart.advance(1)
  expect Uart.is_interrupting() and Uart.departures == [Departure { byte: 'a', divisor: 12 }]
}

test "time passes before an access that is stalled" {
  Uart.peer_sends("ab")
  Uart.stall_next_access(0)
  Uart.stall_next_access(20)
  expect Uart.read_status() == 0
  expect Uart.read_status() == 2
}

test "the port shows CTS, and can interrupt for as long as it's on" {
  Uart.write_interrupts(uart.on_cts)
  expect Uart.read_status() == 0 and not Uart.is_interrupting()
  Uart.peer_sets_cts(true)
  expect Uart.read_status() == 0x4000 and Uart.is_interrupting()
  Uart.write_interrupts(0)
  expect not Uart.is_interrupting()
}

test "the port sends and receives while RTS and CTS are off" {
  expect not Uart.is_rts_on and not Uart.is_cts_on
  Uart.peer_sends("a")
  Uart.write_data('b')
  Uart.advance(10)
  expect Uart.read_data() == 0x1061 and Uart.departures.size == 1
}

test "a peer that obeys RTS finishes the chosen number of frames, counting one under way" {
  frames = each(0, 1, 5)
  bits_under_way = each(0, 1, 9)
  Uart.peer_obeys_rts(frames)
  Uart.peer_sends([u8(7); 10])
  Uart.advance(100)
  expect Uart.arrivals == []

  Uart.write_rts(true)
  Uart.advance(10 + bits_under_way)
  for _ in 0..2 {
    Uart.write_rts(false)
    Uart.advance(100)
  }

  arrived = 1 + max(frames, min(bits_under_way, 1))
  expect Uart.arrivals.size == arrived
  Uart.write_rts(true)
  Uart.advance(10)
  expect Uart.arrivals.size == arrived + 1
}

test "while RTS is off, a new number of frames leaves the peer what's left of the old one" {
  Uart.peer_obeys_rts(17)
  Uart.write_rts(true)
  Uart.write_rts(false)
  Uart.advance(1000)
  Uart.peer_obeys_rts(0)
  Uart.peer_sends([u8(7); 30])
  Uart.advance(1000)
  expect Uart.arrivals.size == 17
}

test "a frame's length is fixed when it's queued" {
  Uart.peer_sends("a")
  Uart.write_line(1, :even)
  Uart.peer_sends("b")
  Uart.advance(10)
  expect Uart.arrivals.size == 1
  Uart.advance(10)
  expect Uart.arrivals.size == 1
  Uart.advance(1)
  expect Uart.arrivals.size == 2
}

test "a byte is starting only just before its first bit" {
  for byte in "ab".bytes { Uart.write_data(byte) }
  for byte in "ab".bytes {
    expect Uart.starting_byte() == byte
    Uart.advance(1)
    expect Uart.starting_byte() is none
    Uart.advance(9)
  }
}
