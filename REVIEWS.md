# Reviews

## 2027-01-07, at 5363218
One bug, which stops callers from shipping. I found none in what the driver does on the wires.

### Bug: a program that imports the package can't be released
**Input.** Create a program with `stet new app tool`, and delete its sample rules, tests and script.
Run `stet add PATH acme/serialport`, make README.md's first example its src/main.stet, unchanged,
and run `stet release`.

**Right answer.** It releases out/main, which prints `received hi` and `parity_error(63) at 2`.
SPEC.md asks for a package that other programs import, and this is README.md's own way to use it.

**What it did.** It built nothing, and said:

```text
deps/acme.serialport/serialport.stet:172:30: error: unproved: This call may not satisfy a `require`
clause, and `must only panic explicitly` covers it. This is in package `acme/serialport`. Its author
needs to fix it.
```

- It fails alike with buffers of `<16, 16>`, `<100, 37>`, `<64, 64>`, `<64, 1000>` and
  `<1024, 1024>`, and with flow control.
- It fails without the simulator too, on a board of the caller's own whose status is only known at
  run time, in a program that calls `open`, `on_interrupt`, `read` and `write`. That program
  releases if it never calls `read`, or if its board's status is always 0.
- `stet run`, `stet build`, `stet prove` and `stet prove deps` all pass in the importing program,
  and so does `stet release` in this project. So a caller only finds out when they come to ship.
- The same example releases against 52e160e, before flow control, and fails against 3fab03d.

### Gaps for the owner to decide
README.md or NOTES.md names each of these, so they aren't counted as bugs.

1. **A fresh command can be refused straight after cancelling.** Write 100 bytes, ask for 9,600
   baud, and cancel. The answer is 84, but for the next 160 bits `send_room()` is 0 and `write`
   accepts nothing. README.md's example ignores the count from that `write`, so a caller who copies
   it loses the fresh command with no warning. Should the example check the count?
2. **`open` lets the peer send before the speed is set.** With flow control, open at 115,200 baud
   while a boot loader's 16 bytes are still leaving at 9,600. RTS is on at once, and in the
   simulator 16 frames arrive before the change. A real port would misread what a peer sent then at
   the new speed. The simulator counts time in bits and has no speed for the peer, so no test can
   show that. Should RTS wait for the speed?
3. **What the port gathered before `open` can still cost bytes.** With 12 of a 100-byte stream in
   the port, a highest level of 6 and interrupts 80 bits late, four bytes are lost. The loss is
   marked, at 16. The owner has accepted this already.
4. **One overrun slows a stream for a long time.** After one interrupt that's three bytes late at
   level 14, a caller that keeps up is interrupted for each of the next 256 bytes, and the level is
   back at 14 after 23,296. That follows the rules for fading, but rule 7 in NOTES.md doesn't allow
   for it.

### What I tried
- 20,000 random runs on the simulator from a caller of my own, checked against the wires, with 19
  million bytes received, 17 million sent and 31 million cancelled. They mixed line errors, breaks,
  pauses at the edge of a silence, slow readers, late interrupts, stalls between register accesses,
  CTS, speed changes and cancelling. They used buffers of `<16, 16>`, `<17, 300>`, `<100, 37>` and
  `<256, 17>`, every parity and highest level, and allowances at both ends of their range. Order,
  positions, marks, speeds and cancelling's count were always right, the line never stuck, and
  rules 8 and 11 to 14 held.
- 96 pairs of clock and speed against a search of every divisor, including 0 baud, the largest
  values and both edges of the tolerance. All agreed.
- Buffers of 1,048,576 work. One of 8 or 15 panics, as README.md says, and so does a status of
  0xffff.
- The demo prints what README.md shows, the benchmark runs, and the claims still prove with
  `<64, 1000>` added to proved.stet.

## 2027-01-07, at fc55748
A second look, at what the review above left out: real firmware, two drivers wired together at real
speeds, opening twice, and the simulator itself. I found no new bug in the driver.

**The bug above is still open, and it stops firmware for C too.** `stet release --lib c
--freestanding` fails at serialport.stet:172:30 for a library that calls `open`, `on_interrupt` and
`read`. If the board's `read_status` returns the register as it is, the first error then points at
that line of the caller's own. It isn't a second bug. Against 52e160e it's only a warning, and the
library releases.

### Gaps for the owner to decide
None of these breaks a rule as it's written, so they aren't counted as bugs. They're numbered on from
the four above, and are at 115,200 baud with buffers of 256.

5. **Asking for the speed that's already set forgets a delay, which can cost bytes.** In a stream of
   2,000 bytes, one interrupt is 80 bits late, and the level falls to 6. Call `set_speed(115_200)`,
   and 2,000 bits later it's 14. The same delay then loses six bytes, marked at 315. Without that
   call the level stays at 6, and nothing is lost. Nor does asking for the old speed call off a
   change that's waiting: with CTS off and three bytes held, `write` still accepts nothing. Should a
   request that leaves the divisor as it is count as a speed change?
6. **Opening again drops what the old driver held, with no mark.** That's the only way to change the
   parity, the highest level or flow control, and README.md doesn't mention it. Write 200 bytes as
   the peer starts to send 100, and 500 bits later, without reading, replace the driver with one for
   even parity. Only 62 bytes leave, and the caller reads 54, starting at the 47th, with no fault.
   The next `write` accepts nothing while the port empties, which README.md only says of
   `set_speed`. Should README.md say how to hand over?
7. **Opening again without flow control can leave the peer stopped for good.** If the old driver had
   RTS off, it stays off, and `is_holding_peer_off()` is false. A peer that obeyed RTS sent 263 of
   its 1,000 bytes, and no more. Should a caller be told to turn RTS on first?
8. **No call says that the last byte has left the wire.** Straight after a write of 16 bytes,
   `send_room()` is 256 and `is_changing_speed()` is false, though none has left. A caller who takes
   that as done, and sleeps or resets, cuts the message short. Through the driver, the only way to
   find out is to ask for the same speed and wait for the change, which runs into gap 5.

### Two small slips in the simulator
Neither affects a board, but each could mislead a caller's test.
- `peer_obeys_rts` says that if RTS is off already, the peer waits at once. Call it with 17, turn RTS
  on and off, let 1,000 idle bits pass, and call it with 0. Of 30 bytes sent next, 17 arrive, where
  none should.
- Frames that are queued before `open` chooses a parity take 10 bits each, and not 11. So 100 of
  them arrive in 1,000 bits, while `frame_bits()` says 11.

### What I tried
- The driver as a freestanding C library with buffers of `<64, 48>`, on two ports that I modelled in
  C from uart.stet alone, wired to each other. Time ran in clock ticks, so their speeds could differ
  and each could act in the middle of the other's calls. 6,000 random runs delivered 14 million bytes
  and faults, with line errors, slow readers, late interrupts, cancelling and speed changes. Order,
  positions, marks, speeds and cancelling's count were always right, no more than 17 bytes finished
  with CTS off, and the line never stuck.
- In 4,000 of those runs, interrupts were up to as late as README.md allows, and the caller either
  kept up or had flow control with an allowance of 17 or more. Nothing was lost. With interrupts
  three bytes later, or an allowance of 2, the same checks did report losses.
- Streams with gaps of 0, 10 and 39 bits between bytes take 79 interrupts for 1,000 bytes. At 40
  bits, which is a silence, they take one each.
- The claims prove with each of `<17, 17>`, `<32, 32>`, `<4096, 4096>` and `<65536, 16>` added to
  proved.stet. The benchmark takes 4 ns a byte with buffers of 256, and 7 with 65,536.
- Programs that never call `read` do release, including one that sets up the port itself before
  `open` and one whose board logs its calls. The C library also builds for aarch64.
- `stet publish` passes. It warns that importers can't assume the claim at serialport.stet:178, and
  so will have to prove for themselves the claims that they rely on.
