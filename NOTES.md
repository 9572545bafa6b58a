# Notes

## Open questions about the spec
None.

## Rules that must always hold
1. I get every byte that the port received intact, once and in order, however slowly I read.
2. Every parity error, framing error, line break and loss is reported where it happened, and a spoiled byte is never passed off as a good one.
3. A speed is refused exactly when no divisor matches it within tolerance. Otherwise I get the closest one.
4. The speed never changes while a byte is still leaving the wire.
5. Every byte that the driver accepts from me is sent once, in order, at the speed that I had asked for when I wrote it. One that I cancel no longer counts as accepted.
6. After a late interrupt, the trigger level leaves room for that delay to happen again, until it has faded.
7. I'm not interrupted for every byte of a stream that I keep up with, unless I chose a highest level of 1. But after an overrun, or a delay of 13 bytes or more, each byte interrupts until that starts to fade. The last bytes of a message are never left stuck in the port.
8. The driver never leaves bytes to be lost in the port while its buffer has room for them.
9. A speed change that's waiting is made once the wire is idle, and CTS is holding up none of my bytes.
10. A full buffer doesn't keep the processor in the handler.
11. The trigger level is never above the highest level that I chose.
12. If I keep up with reading, and no interrupt is more bytes late than 14 less my highest level, I lose nothing, however rare or sudden the delays are.
13. With flow control, I lose nothing however slowly I read, if the peer keeps within my allowance and no interrupt is more bytes late than 14 less my highest level.
14. With flow control, no more than 17 of my bytes finish while CTS stays off.
15. Flow control never leaves the line stuck. If I keep reading, the peer may send again, and whenever CTS is on, my waiting bytes go out with no further call from me.
16. A byte that I cancelled is never sent.
17. Cancelling's count is exact: that many of the last bytes accepted are dropped, and all the others leave.
18. A program that uses the package as README.md says can be released.
19. With flow control, the driver never tells the peer to send before it has set a speed.
20. If the driver says that sending has finished, every byte that it accepted has left the wire, or was cancelled.

## Other rules
- The rules above are about one driver. Opening again drops what the old one held, unless I follow README.md's steps for handing over.
- Rules 12 and 13 don't cover what the port gathered before `open`, which takes up the room that's left for a delay. Any loss is marked, and calling `on_interrupt` straight after `open` frees that room.
- A frame has eight data bits and one stop bit. The parity is chosen by `open`, and doesn't change.
- Framing errors are reported as line errors. A byte with both a framing error and a parity error is reported once, as a framing error.
- A line break is not a byte, and takes up no position. Nor do lost bytes, since the port doesn't count them. Those lost in a row are one overrun.
- The tolerance is 2% unless the caller chooses another.
- A speed change waits, and the call doesn't block. Only bytes being sent hold it up, and the port finishes an arriving byte at the speed at which it began.
- `open` keeps what the port has already received, and waits for what it's still sending just as `set_speed` does. Until a change happens, bytes are received at the old speed.
- A second `set_speed` replaces one that's still waiting.
- A request whose divisor is the one that the driver last set isn't a speed change. It succeeds, calls off a change that's waiting, doesn't hold up writing, and keeps the trigger level and the remembered delay. Until the driver has first set a speed, every request is a change.
- If two divisors are equally close, the faster is used.
- The highest level is chosen by `open`, and doesn't change. It's from 1 to 14, and is 14 by default. Any other value is refused, and never changed to one in range.
- The trigger level is from 1 to the highest level. It starts at 1, and starts again there after each speed change.
- It rises by one whenever a burst needs another interrupt, and a burst whose start doesn't fit in the buffer counts as that. After four bursts in a row that were too short to reach it, it falls to the longest of them.
- Its limit is the lower of the highest level and 14 less the worst recent delay, in bytes. An overrun counts as a delay of 13.
- A delay fades, by one byte for each 256 interrupts that are served sooner. The highest level is for one that mustn't be forgotten.
- Lateness is counted in the bytes that arrive after the trigger level was reached, or after a silence. A delay that no bytes show may go unseen.
- An interrupt that's two or more bytes late, finds the port's queue full and can't take all of it counts as an overrun, since it can't see whether there was one.
- What the port holds at `open`, at a speed change, or when a `read` makes room for bytes that didn't fit is a backlog. It isn't counted as a delay, and nor is the one byte after it. If it fills the port, an overrun that's marked in it doesn't count either. The batch that takes it can lower the level for a delay beyond that, but doesn't move it otherwise, or help to forget a delay.
- When the buffer is full, fewer losses matter more than fewer interrupts. A caller that's 46 bytes behind with room for 48, and reads a byte at a time, is interrupted for every byte until it catches up.
- Flow control is chosen by `open`, doesn't change, and is off by default. Without it, the driver ignores CTS and never touches RTS.
- The allowance is 17 by default, and from 1 to one less than the receive buffer's size. Any other is refused before the port is touched. If the speed is unreachable too, that's the failure that's reported.
- The stop mark is the buffer's size less the allowance. RTS goes off in the first interrupt that leaves at least that many places taken.
- RTS comes on in the first read or interrupt that leaves at most half the stop mark taken, rounded down, and nothing that it saw waiting in the port. A read that could turn it on always looks at the port. Otherwise RTS stays as it was, also through any speed change after the first.
- `open` turns RTS on if it sets its speed at once and the port holds nothing received, and otherwise off. No call turns it on until a speed has been set. The one that sets the first speed then turns it on as a read or an interrupt would.
- Time for which the peer is held off is never a delay. The frames that it finishes after RTS goes off can show one, as any others do.
- With flow control, the port is only given bytes in a call that has seen CTS on. `write` still accepts all that fits, and waiting for CTS causes no interrupts until it's on.
- The driver says that it has stopped for want of CTS if it holds bytes to send, and CTS was off when it last tried to give them to the port.
- Neither direction holds up the other.
- Cancelling drops every byte that the port hasn't been given, whichever `write` it came from. Their places are free at once, they cause no more interrupts, and the driver no longer waits for CTS.
- Cancelling doesn't call off a speed change that's waiting, and makes it at once if the wire is idle. Otherwise `write` still accepts nothing until the bytes in the port have left and the change is made, because of rules 4 and 5.
