fn inbox_of(entries: [u16]) -> Inbox<4> {
  var inbox = Inbox<4>.new()
  for entry in entries { inbox.push(entry) }
  inbox
}

fn fault_at(position: Int, kind: FaultKind) -> Received { :fault(Fault { position, kind }) }

test "a run of bytes stops at a spoiled one, which takes up a position" {
  var inbox = inbox_of([0x1061, 0x62, 0x163, 0x264]), buffer = [u8(0); 8]
  expect inbox.read(edit buffer) == :bytes(2) and buffer.starts_with("ab")
  expect inbox.read(edit buffer) == fault_at(2, :parity_error('c'))
  expect inbox.read(edit buffer) == fault_at(3, :framing_error('d'))
  expect inbox.read(edit buffer) == :nothing and inbox.position == 4
}

test "a break has no byte, whatever its other flags say" {
  var inbox = inbox_of([0x700, 0x400, 0x361]), buffer = [u8(0); 8]
  expect inbox.read(edit buffer) == fault_at(0, :line_break)
  expect inbox.read(edit buffer) == fault_at(0, :line_break)
  expect inbox.read(edit buffer) == fault_at(0, :framing_error('a'))
}

test "an overrun comes after the entry that has its flag, even the last one" {
  var inbox = inbox_of([0x61, 0x862, 0x963]), buffer = [u8(0); 8]
  expect inbox.read(edit buffer) == :bytes(2) and buffer.starts_with("ab")
  expect inbox.read(edit buffer) == fault_at(2, :overrun)
  expect inbox.read(edit buffer) == fault_at(2, :parity_error('c'))
  expect inbox.read(edit buffer) == fault_at(3, :overrun)
  expect inbox.read(edit buffer) == :nothing
}

test "what doesn't fit in the caller's buffer is kept" {
  var inbox = inbox_of([0x61, 0x62, 0x63]), buffer = [u8(0); 2]
  expect inbox.read(edit buffer[..0]) == :bytes(0)
  expect inbox.read(edit buffer) == :bytes(2) and buffer.starts_with("ab")
  expect inbox.read(edit buffer) == :bytes(1) and buffer.starts_with("c")
}

test "a fault is reported even to an empty buffer" {
  var inbox = inbox_of([0x961]), buffer = [u8(0); 2]
  expect inbox.read(edit buffer[..0]) == fault_at(0, :parity_error('a'))
  expect inbox.read(edit buffer[..0]) == fault_at(1, :overrun)
  expect inbox.read(edit buffer[..0]) == :nothing
}
