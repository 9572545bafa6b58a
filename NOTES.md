# Notes

## Open questions about the spec
- **What is the tolerance?** The spec gives none. It's 2% here, and a caller can choose another.
- **Does a speed change fail or wait while bytes are being sent?** Here it waits, and the call doesn't block.
- **Is a byte that's arriving also "leaving the wire"?** Here only bytes being sent hold up a speed change, since a peer that never pauses would hold it up for ever. The invented port finishes an arriving byte at the speed at which it began.
- **How late is "late"?** The driver has no clock, so here it's measured by how many bytes arrived after the trigger level was reached, or after a silence. The level is lowered if that delay would leave fewer than two of the sixteen places free. A delay goes unseen if no bytes arrive during it, if the first byte after the silence doesn't fit in the buffer, or if it falls inside the handler and loses nothing.
- **How long should a delay be remembered?** Here it fades, so that one bad moment doesn't cost interrupts for ever. A delay that comes back after it has faded loses bytes again: one of eight bytes, once a second in a stream at 115,200 baud, loses some every time. A setting for the highest level would prevent that, at the cost of more interrupts.
- **Which matters more when the buffer is full, fewer losses or fewer interrupts?** Here it's fewer losses. A caller that's 46 bytes behind with room for 48, and reads a byte at a time, is interrupted for every byte until it catches up.
- **Are framing errors line errors?** The spec doesn't list them, but a byte with no stop bit isn't intact, so they're reported as parity errors are.

## Rules that must always hold
1. I get every byte that the port received intact, once and in order, however slowly I read.
2. Every parity error, framing error, line break and loss is reported where it happened, and a spoiled byte is never passed off as a good one.
3. A speed is refused exactly when no divisor matches it within tolerance. Otherwise I get the closest one.
4. The speed never changes while a byte is still leaving the wire.
5. Every byte that the driver accepts from me is sent once, in order, at the speed that I had asked for when I wrote it.
6. After a late interrupt, the trigger level leaves room for that delay to happen again, until it has faded.
7. I'm not interrupted for every byte of a stream that I keep up with, and the last bytes of a message are never left stuck in the port.
8. The driver never leaves bytes to be lost in the port while its buffer has room for them.
9. A speed change that's waiting is made once the wire is idle.
10. A full buffer doesn't keep the processor in the handler.

## Other rules
- A frame has eight data bits and one stop bit. The parity is chosen by `open`, and doesn't change.
- A byte with both a framing error and a parity error is reported once, as a framing error.
- A line break is not a byte, and takes up no position. Nor do lost bytes, since the port doesn't count them. Those lost in a row are one overrun.
- `open` keeps what the port has already received, and waits for what it's still sending just as `set_speed` does. Until a change happens, bytes are received at the old speed.
- A second `set_speed` replaces one that's still waiting.
- If two divisors are equally close, the faster is used.
- The trigger level is from 1 to 14. It starts at 1, and starts again there after each speed change.
- It rises by one whenever a burst needs another interrupt, and a burst whose start doesn't fit in the buffer counts as that. After four bursts in a row that were too short to reach it, it falls to the longest of them.
- It's never above 14 less the worst recent delay, in bytes. An overrun counts as a delay of 13, and a delay is forgotten by one byte for each 256 interrupts that are served sooner.
- An interrupt that's two or more bytes late, finds the port's queue full and can't take all of it counts as an overrun, since it can't see whether there was one.
- What the port holds at `open`, at a speed change, or when a `read` makes room for bytes that didn't fit is a backlog. It isn't counted as a delay, and nor is the one byte after it. If it fills the port, an overrun that's marked in it doesn't count either. The batch that takes it can lower the level for a delay beyond that, but doesn't move it otherwise, or help to forget a delay.
