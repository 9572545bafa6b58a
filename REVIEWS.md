# Reviews

## 2027-01-07, at 5363218
One bug, which stops callers from shipping. I found none in what the driver does on the wires.

### Bug: a program that imports the package can't be released
**Input.** Create a program with `stet new app tool`, and delete its sample rules, tests and script.
Run `stet add PATH acme/serialport`, make README.md's first example its src/main.stet, unchanged,
and run `stet release`.

**Right answer.** It releases out/main, which prints `received hi` and `parity_error(63) at 2`.
SPEC.md asks for a package that other programs import, and this is README.md's own way to use it.

**What it did.** It built nothing, and said:

```text
deps/acme.serialport/serialport.stet:172:30: error: unproved: This call may not satisfy a `require`
clause, and `must only panic explicitly` covers it. This is in package `acme/serialport`. Its author
needs to fix it.
```

- It fails alike with buffers of `<16, 16>`, `<100, 37>`, `<64, 64>`, `<64, 1000>` and
  `<1024, 1024>`, and with flow control.
- It fails without the simulator too, on a board of the caller's own whose status is only known at
  run time, in a program that calls `open`, `on_interrupt`, `read` and `write`. That program
  releases if it never calls `read`, or if its board's status is always 0.
- `stet run`, `stet build`, `stet prove` and `stet prove deps` all pass in the importing program,
  and so does `stet release` in this project. So a caller only finds out when they come to ship.
- The same example releases against 52e160e, before flow control, and fails against 3fab03d.

### Gaps for the owner to decide
README.md or NOTES.md names each of these, so they aren't counted as bugs.

1. **A fresh command can be refused straight after cancelling.** Write 100 bytes, ask for 9,600
   baud, and cancel. The answer is 84, but for the next 160 bits `send_room()` is 0 and `write`
   accepts nothing. README.md's example ignores the count from that `write`, so a caller who copies
   it loses the fresh command with no warning. Should the example check the count?
2. **`open` lets the peer send before the speed is set.** With flow control, open at 115,200 baud
   while a boot loader's 16 bytes are still leaving at 9,600. RTS is on at once, and in the
   simulator 16 frames arrive before the change. A real port would misread what a peer sent then at
   the new speed. The simulator counts time in bits and has no speed for the peer, so no test can
   show that. Should RTS wait for the speed?
3. **What the port gathered before `open` can still cost bytes.** With 12 of a 100-byte stream in
   the port, a highest level of 6 and interrupts 80 bits late, four bytes are lost. The loss is
   marked, at 16. The owner has accepted this already.
4. **One overrun slows a stream for a long time.** After one interrupt that's three bytes late at
   level 14, a caller that keeps up is interrupted for each of the next 256 bytes, and the level is
   back at 14 after 23,296. That follows the rules for fading, but rule 7 in NOTES.md doesn't allow
   for it.

### What I tried
- 20,000 random runs on the simulator from a caller of my own, checked against the wires, with 19
  million bytes received, 17 million sent and 31 million cancelled. They mixed line errors, breaks,
  pauses at the edge of a silence, slow readers, late interrupts, stalls between register accesses,
  CTS, speed changes and cancelling. They used buffers of `<16, 16>`, `<17, 300>`, `<100, 37>` and
  `<256, 17>`, every parity and highest level, and allowances at both ends of their range. Order,
  positions, marks, speeds and cancelling's count were always right, the line never stuck, and
  rules 8 and 11 to 14 held.
- 96 pairs of clock and speed against a search of every divisor, including 0 baud, the largest
  values and both edges of the tolerance. All agreed.
- Buffers of 1,048,576 work. One of 8 or 15 panics, as README.md says, and so does a status of
  0xffff.
- The demo prints what README.md shows, the benchmark runs, and the claims still prove with
  `<64, 1000>` added to proved.stet.
