# Notes

## Open questions about the spec
None.

## Rules that must always hold
These are about one driver. README.md says what opening again drops.

1. I get every byte that the port received intact, once and in order, however slowly I read.
2. Every parity error, framing error, line break and loss is reported where it happened, and a spoiled byte is never passed off as a good one.
3. A speed is refused exactly when no divisor matches it within tolerance. Otherwise I get the closest one.
4. The speed never changes while a byte is still leaving the wire. A change that's waiting is made once the wire is idle, and CTS is holding up none of my bytes.
5. Every byte that the driver accepts from me is sent once, in order, at the speed that I had asked for when I wrote it, unless I cancel it. Cancelling's count is exact: that many of the last bytes accepted are never sent, and all the others leave.
6. The trigger level is never above the highest level that I chose. After a late interrupt, it leaves room for that delay to happen again, until the delay has faded.
7. I'm not interrupted for every byte of a stream that I keep up with, unless I chose a highest level of 1. But after an overrun, or a delay of 13 bytes or more, each byte interrupts until that starts to fade.
8. While the driver's buffer has room, it never leaves bytes to be lost in the port, or the last bytes of a message stuck there.
9. A full buffer doesn't keep the processor in the handler.
10. If no interrupt is more bytes late than 14 less my highest level, I lose nothing, however rare or sudden the delays are. For that, I have to keep up with reading, or else have flow control and a peer that keeps within my allowance. It doesn't cover what the port gathered before `open`.
11. With flow control, no more than 17 of my bytes finish while CTS stays off.
12. With flow control, the driver never tells the peer to send before it has set a speed.
13. Flow control never leaves the line stuck. If I keep reading, the peer may send again, and whenever CTS is on, my waiting bytes go out with no further call from me.
14. If the driver says that sending has finished, every byte that it accepted has left the wire, or was cancelled.
15. A program that uses the package as README.md says can be released.

## Other rules
- A frame has eight data bits and one stop bit.
- A byte with both a framing error and a parity error is reported once, as a framing error.
- A line break takes up no position. Nor do lost bytes, since the port doesn't count them, and those lost in a row are one overrun.
- Only bytes being sent hold up a speed change. Until it's made, bytes are received at the old speed, and one that's arriving is finished at the speed at which it began.
- If the speed is unreachable and the allowance is out of range too, `open` reports the speed.
- A burst whose start doesn't fit in the buffer raises the trigger level, as one that needs another interrupt does.
- When the buffer is full, fewer losses matter more than fewer interrupts. A caller that's 46 bytes behind with room for 48, and reads a byte at a time, is interrupted for every byte until it catches up.
- A read that could turn RTS on always looks at the port.
- The frames that the peer finishes after RTS goes off can show a delay, as any others do.
- Waiting for CTS causes no interrupts until it's on.
- Neither direction holds up the other.
