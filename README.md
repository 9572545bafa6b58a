# serialport
This Stet package drives a serial port by interrupts, for firmware that has to keep up without being interrupted for every byte. You get bytes in order, and are told exactly where each line error and each loss happened. With flow control, a busy reader loses nothing. The driver never allocates and never waits.

The port is invented, and has a sixteen-byte hardware queue in each direction. The package comes with a simulator of it, so you can run firmware with no board.

Most of what each call does is [proved](#whats-proved). What happens on the wires over time is [only tested](#whats-only-tested).

## A first program
Create a program, and add the package from the folder at PATH:

```sh
stet new app tool empty
cd app
stet add PATH acme/serialport
```

Make this its src/main.stet. It opens a simulated port, and reads two good bytes and a spoiled one.

```stet
import acme/serialport { Driver, Settings }
import acme/serialport/simulator { Simulator }
import acme/serialport/uart { Uart }

fn main() {
  var port = Simulator.new()
  var driver = with Uart = edit port {
    Driver<256, 256>.open(Settings { clock_hz: 1_843_200, parity: :even }, 115_200)
  }

  // On a board, the peer and the passing of time are real.
  port.peer_sends("hi")
  port.peer_sends_frame(:bad_parity('?'))
  port.advance(100)

  with Uart = edit port {
    driver.on_interrupt()  // Your interrupt handler calls this.

    var buffer = [u8(0); 64]
    loop {
      match driver.read(edit buffer) {
        :bytes(count) => Console.print("received {buffer[..count].utf8_lossy()}")
        :fault(fault) => Console.print("{fault.kind} at {fault.position}")
        :nothing => break
      }
    }
  }
}
```

Then `stet run src/main.stet` prints:

```text
received hi
parity_error(63) at 2
```

To run on real hardware, see [On a board](#on-a-board).

## The calls
**Calls mustn't overlap.** Mask the port's interrupt in the processor around the calls that you make outside its handler.

| Call | What it does |
|-|-|
| `Driver<receive_size, send_size>.open(settings, baud)` | Takes over the port, with buffers of those sizes, which are 16 or more. |
| `on_interrupt()` | Serves the port. Call it from the interrupt handler. |
| `read(edit buffer)` | Returns a run of intact `:bytes`, one `:fault`, or `:nothing`. |
| `position()` | Returns the position of the next byte to be read. |
| `write(bytes)` | Accepts as many bytes as fit, and returns how many. |
| `send_room()` | Returns how many bytes `write` would accept now. |
| `has_finished_sending()` | Says whether the last byte has left the wire. |
| `cancel_sending()` | Throws away the bytes that the port hasn't been given. |
| `set_speed(baud)` | Changes speed, after the bytes that were already accepted. |
| `is_changing_speed()` | Says whether a speed change is waiting. |
| `trigger_level()` | Returns how many bytes the port collects before it interrupts. |
| `is_holding_peer_off()` | Says whether flow control is making the peer wait. |
| `is_waiting_for_cts()` | Says whether the peer is making the driver wait. |

The settings can only be changed by [opening again](#opening-again), which takes some care.

| Setting | What it is | Default |
|-|-|-|
| `clock_hz` | The frequency of the port's clock. | You have to give it. |
| `parity` | `:no_parity`, `:even` or `:odd`. | `:no_parity` |
| `tolerance` | How far off a speed may be, in hundredths of a percent. | 200, which is 2% |
| `highest_level` | The limit on the [trigger level](#the-trigger-level), from 1 to 14. | 14 |
| `flow_control` | Whether to use [RTS and CTS](#flow-control). | `none` |

## Receiving
Call `read` until it returns `:nothing`. With an empty buffer it returns `:bytes(0)` for as long as an intact byte is next, so don't loop on one.

A fault is a `:parity_error(byte)`, a `:framing_error(byte)`, a `:line_break` or an `:overrun`, which marks where bytes were lost. Its position is the number of bytes, intact or spoiled, that were received before it.

Each unread byte or break takes one place in the driver's buffer. If you stop reading, that buffer fills and then the port's queue, and only then is there an overrun. [Flow control](#flow-control) stops the peer before that. A late interrupt can cause an overrun too, unless you [allow for the delay](#allowing-for-a-delay-that-you-know-of).

## Sending
`write` may accept only some of your bytes, or none, so offer the rest again once interrupts have been served.

Before you sleep or reset, ask `has_finished_sending()`. It's true when the driver holds no bytes to send, the port's send queue is empty and no byte is leaving the wire. That includes bytes that the port had before `open`. It can't fail and changes nothing. No interrupt marks the moment, so keep asking, and let interrupts be served in between.

### Changing speed
`open` and `set_speed` choose the clock divisor that comes closest to the speed, or the faster of two that are equally close. They fail with `UnreachableSpeed` if no divisor is within tolerance.

The change waits until the bytes already accepted have left the wire, and **until then `write` accepts nothing.** `open` waits in the same way for what the port is still sending. A second request replaces one that's waiting.

Asking for a speed whose divisor the driver last set isn't a change. It calls off one that's waiting, and keeps the trigger level and the remembered delay. Until the driver has first set a speed, every request is a change.

### Giving up on a message
`cancel_sending()` throws away every byte that the driver has accepted and hasn't yet given to the port, and returns how many that was. It can't fail, and works with or without flow control.

**Check the count when you write the next command,** since `write` accepts nothing while a speed change is waiting. This example keeps offering the rest until all of it has been accepted.

```stet
import acme/serialport { Driver, Settings }
import acme/serialport/simulator { Simulator }
import acme/serialport/uart { Uart }

fn main() {
  var port = Simulator.new()
  var driver = with Uart = edit port {
    Driver<256, 256>.open(Settings { clock_hz: 1_843_200 }, 115_200)
  }

  with Uart = edit port {
    accepted = driver.write("0123456789".repeat(10))
    driver.set_speed(9600)

    // Later, with no reply:
    dropped = driver.cancel_sending()
    Console.print("dropped {dropped} of {accepted}")
  }

  fresh_command = "new".bytes
  var written = 0, is_done = false
  while not is_done {
    with Uart = edit port {
      written += driver.write(fresh_command[written..])
      is_done = written == fresh_command.size and driver.has_finished_sending()
    }

    // On a board, unmask the port's interrupt here, so that it can be served.
    port.advance(1)
    if port.is_interrupting() {
      with Uart = edit port { driver.on_interrupt() }
    }
  }

  Console.print("sent {port.departures.map(departure => departure.byte).utf8_lossy()}")
}
```

It prints:

```text
dropped 84 of 100
sent 0123456789012345new
```

The last `dropped` bytes that were accepted are never sent, and all the others leave. So the peer gets the first `accepted - dropped` bytes of the old command. If `dropped` is more than `accepted`, the cut is in an earlier write.

- **Up to 17 bytes may still finish after it,** even with CTS off. Sixteen in the port's queue and one on the wire can't be called back. What you write next follows them.
- The cancelled bytes' places are free at once. They cause no more interrupts, and `is_waiting_for_cts()` is false.
- A speed change that's waiting isn't called off. It's made at once if the wire is idle, and otherwise when the bytes in the port have left.
- What has been received and its positions stay as they were. So does RTS, unless this call sets the speed that `open` was waiting for.

## The trigger level
The port interrupts when its receive queue reaches the trigger level, or after a silence of four frames. A high level saves interrupts, but leaves less room for the bytes that arrive before the handler runs. The driver tunes the level for you.

- **It starts at 1,** after `open` and after each speed change, with no delay remembered.
- **It follows the traffic.** It rises by one whenever a burst needs another interrupt. After four bursts in a row that were too short to reach it, it falls to the longest of them.
- **It leaves room for the worst recent delay.** It's never above `highest_level`, or above 14 less that delay, so that the same delay would leave two places free. The driver has no clock, so it counts a delay in the bytes that arrive after the level was reached, or after a silence between two bytes that it takes.
- **A delay fades** by one byte for each 256 receive interrupts that are served sooner.
- **An overrun counts as a delay of 13,** which is the longest. So does a full queue that the driver can't empty, since it can't see whether there was an overrun. The level drops to 1, and each byte interrupts until that starts to fade.

A backlog is an exception to these rules. It's what the port gathered before `open`, before a speed change or while the driver's buffer was too full to take it. The backlog and the byte after it aren't a delay. The interrupt that finds them can lower the level for a delay beyond that, but doesn't move it otherwise, or help a delay to fade. A full queue doesn't drop the level to 1 after a backlog of 14 or more, and nor does an overrun within a backlog of 16.

### Allowing for a delay that you know of
A delay goes unseen if no bytes arrive in it, if the first byte after a silence doesn't fit in the buffer, or if it falls inside the handler and loses nothing. And since one that's seen fades, **a long delay that's rare can lose bytes every time.**

If you know your longest delay, work out `highest_level` from it:

```text
bytes late    = microseconds × baud ÷ (bits in a frame × 1,000,000), rounded up
highest_level = 14 − bytes late
```

A frame has 10 bits, or 11 with parity. Use the fastest speed that you'll set, since the setting stays the same when the speed changes. Count all the time from the port's interrupt until the handler has emptied the port, including any for which you mask it.

For example, 690 microseconds at 115,200 baud with no parity is 690 × 115,200 ÷ 10,000,000 = 7.95 bytes. That rounds up to 8, so the highest level is 6:

```stet
Driver<256, 256>.open(Settings { clock_hz: 1_843_200, highest_level: 6 }, 115_200)
```

If you keep up with reading, no delay up to that long then loses anything, however rare or sudden it is. The cost is an interrupt for every 6 bytes of a stream, and at 1 there's one for every byte. If the answer is below 1, no setting gives that promise, so shorten the delay or lower the speed.

- Bytes that the port gathered before `open` take up the room that's left for a delay. If the peer may already be sending, call `on_interrupt` straight after `open`.
- The setting's type is `Level`. The compiler refuses a number outside 1 to 14, and one that's only known at run time panics as you build the `Settings`, before the port is touched. To check it first, use `Level.of(n)`, which returns none for those.

## Flow control
Flow control uses two more wires. The driver turns RTS off to make the peer wait, and the peer turns CTS off to make the driver wait. Import `FlowControl` along with `Settings`, and choose it on opening:

```stet
Driver<256, 256>.open(Settings { clock_hz: 1_843_200, flow_control: FlowControl {} }, 115_200)
```

You then lose nothing however slowly you read, if the peer keeps within your allowance and no interrupt is more bytes late than 14 less `highest_level`. That doesn't cover what the port gathered before `open`. Without flow control, the driver ignores CTS and never touches RTS.

**Choosing the allowance.** It's the most frames that the peer may finish after RTS goes off. Add up the frame that it has under way, those in any queue that it can't call back, and those that it starts before it notices. The default of 17 suits a peer like this driver, with sixteen queued and one on the wire. For one with a 64-byte queue, write `FlowControl { allowance: 65 }`. If in doubt, go higher, which only stops the peer sooner. It has to be from 1 to one less than the receive buffer's size, or `open` fails with `InvalidAllowance` before it touches the port. So a buffer of 16 or 17 is too small for the default.

**Flow control doesn't make up for late interrupts.** It's the handler that turns RTS off, so the port can still overrun while an interrupt waits. Work out `highest_level` as above, counting the time until the handler has also set RTS.

**Receiving.** The stop mark is the buffer's size less the allowance. RTS goes off in the first interrupt that leaves at least that many places taken. It comes on in the first read or interrupt that leaves at most half that many, rounded down, and nothing that it saw waiting in the port. A peer that ignores RTS has each loss marked, as usual.

**Opening.** `open` turns RTS on if it sets the speed at once and the port holds nothing received, and otherwise off. If the port is still sending, the speed has to wait, and RTS stays off until one has been set. Whichever call sets it then turns RTS on by the rule for receiving, and needs nothing more from you. Later speed changes leave RTS as it was.

**Sending.** The driver only gives the port bytes in a call that has seen CTS on. Those already in the port still leave, so up to 17 finish after it goes off. `write` still accepts all that fits, and sending resumes by interrupt. `is_waiting_for_cts()` is true if the driver holds bytes, and CTS was off when it last tried to give them to the port. A speed change waits for the bytes that CTS is holding up, however long that takes, unless you cancel them.

## Opening again
To change the settings, you open a new driver in place of the old one, and **the new one knows nothing of what the old one held.**

- **Dropped, with no fault or count:** the bytes that the old driver had accepted and not given to the port, the bytes and faults that it had taken from the port and you hadn't read, and a speed change that was waiting.
- **Started afresh:** positions count from 0, and the trigger level is tuned from the start. The speed and the settings are those that you give to `open`.
- **Kept:** what's in the port. The new driver delivers what has been received there. It lets what's queued there leave at the old speed and parity, and `write` accepts nothing until it has. Without flow control it never touches RTS, so a peer that the old driver was holding off stays stopped.

To hand over with nothing dropped:

1. Stop writing.
2. Mask the port's interrupt, and `read` until it returns `:nothing`.
3. If `has_finished_sending()` is false or `is_holding_peer_off()` is true, unmask the interrupt, let it be served, and go back to step 2. This waits for as long as CTS holds your bytes up, unless you cancel them.
4. With the interrupt still masked, `open` the new driver in place of the old one. If that fails, the port is untouched and the old driver still works.
5. Call the new driver's `on_interrupt`, and unmask the interrupt.

The peer may keep sending throughout. The port only holds sixteen bytes, so count the time for which the interrupt is masked as a delay when you work out the old driver's `highest_level`. Agree with the peer on when a new parity or speed begins, since a real port misreads frames that don't match it.

## On a board
Provide the port `Uart` in place of the simulator. Its seven operations are one register access each, and uart.stet is their data sheet. test/importer/src/board.stet is an example.

For flow control, `write_rts` has to set the RTS wire, which starts off. Bit 14 of the status has to show CTS, and bit 3 of the interrupt register has to enable an interrupt for as long as CTS is on. A board that doesn't use flow control needs only an empty `write_rts`.

## The simulator and the demo
In the simulator, `advance(bits)` lets time pass, and `is_interrupting()` says when to call `on_interrupt`. For flow control, `peer_sets_cts(is_on)` sets CTS, which starts off, and `peer_obeys_rts(after_frames)` has the peer stop for RTS. simulator.stet describes the rest. Its peer has no speed of its own, so it can't show a frame that's misread at the wrong speed.

In the package's folder, `stet run demo/main.stet` sends a simulated board several kinds of traffic:

```text
A noisy line: 5 bytes in 4 interrupts, trigger level 4
  at 3: parity error in 0x39
  at 6: line break
A stream: 5000 bytes in 362 interrupts, trigger level 14
Five-byte packets: 250 bytes in 50 interrupts, trigger level 5
A stream, served 4 bytes late: 5000 bytes in 359 interrupts, trigger level 10
Suddenly 9 bytes late: 4997 bytes in 478 interrupts, trigger level 2
  at 10272: bytes were lost
Refused: no divisor gives 56000 baud within tolerance
Sent O at 115200 baud
Sent K at 115200 baud
Sent H at 9600 baud
Sent i at 9600 baud
An upload without flow control: 61846 of 65536 bytes, 15 overruns
An upload with flow control: 65536 of 65536 bytes, 0 overruns
```

With the default settings, a stream that's served on time costs one interrupt and 15 register reads for every 14 bytes. The driver's own work to receive a byte and send it back took about 3 ns on an x86-64 server, over 1 GiB. To time it, run `stet build bench/main.stet -o tmp/bench && tmp/bench`.

## What's proved
These hold for buffer sizes of `<16, 16>`, `<100, 37>` and `<256, 256>`. To cover another pair, add it to proved.stet. They hold whatever the port's registers say, except that a status which counts too many bytes [panics](#whats-checked-at-run-time).

**Receiving**
- Every byte and fault that's taken from the port is given to `read`'s caller once and in order, with the right position, and a spoiled byte is never given as an intact one. `read` returns `:nothing` only when the driver holds nothing.
- At the trigger level or after a silence, an interrupt takes all that the port holds, or as much as fits.
- The receive interrupt is only off while every place in the buffer is taken. The `read` that frees one turns it on again.

**Sending**
- Every byte that `write` accepts is still held, has been cancelled or has been given to the port, once and in order. `write` accepts all that fits, and nothing while a speed change is waiting.
- An interrupt gives the port as many bytes as its queue has room for, unless it has to wait for CTS, and no call gives it more. While the driver holds bytes, the interrupt for room in that queue is on, or the one for CTS if it's waiting for that.
- `cancel_sending` returns exactly how many bytes the driver held, gives the port none of them and keeps none. It leaves the interrupts for room and for CTS off. It doesn't change what's unread, its positions or the speed that was asked for.
- `has_finished_sending()` is true exactly when the driver holds no bytes, and the port says in that call that its queue and the wire are empty. It only reads the status.

**Flow control**
- At a reachable speed, `open` fails exactly when the allowance is out of range, and then doesn't touch the port.
- RTS goes on and off exactly as [Flow control](#flow-control) says, and at no other time. `is_holding_peer_off()` is true exactly when the driver last set it off.
- No call turns RTS on before the driver has set a speed, and until it has, a speed change is waiting. After any call that leaves RTS on, the buffer has more free places than the allowance.
- Once a speed has been set, a `read` that empties the buffer leaves RTS on, unless it saw more waiting in the port. In that case, the receive interrupt is on.
- The port is only given a byte if the same call's latest look at it showed CTS on. The driver waits for CTS exactly when its last try to send found it off, and it still has bytes to send.
- Without flow control, RTS is never set, and CTS never holds up a byte.

**The speed**
- A speed is refused, or its divisor is chosen, exactly as [Changing speed](#changing-speed) says. It's set with the parity that was given to `open`. A refusal leaves the driver, and the port's speed, trigger level and interrupts, as they were.
- The speed is never set to the divisor that the driver last set. A request for that one leaves no change waiting, and the trigger level and the remembered delay as they were.
- The speed is only set when the driver has no bytes to send, the port has said that its queue and the wire are empty, and it has been given nothing since.
- A waiting change is made by the first call of `open`, `set_speed`, `cancel_sending` or `on_interrupt` that finds nothing left to send. Until then, an interrupt is on for whatever it's waiting for.

**The trigger level**
- No level above the `highest_level` that was given to `open` is ever written to the port. After each call, the last level written is the one that `trigger_level()` reports.
- The level starts, leaves room for a delay that's seen, drops after an overrun and treats a backlog as [The trigger level](#the-trigger-level) says, and a delay fades as it says.
- Within its limits, the level rises by one with each receive interrupt that only takes more of a burst that had already begun. How it moves when a burst begins is only tested.

**The handler**
- It never loops forever, and no call allocates, if the same is true of the board's `Uart`.
- Unless it has just changed the speed, it leaves the port with no reason to interrupt until more has happened on the wires. So a full buffer doesn't keep the processor in the handler.

### Where the proofs stop
Each is about one call, and the registers that it reads and writes. They assume that calls don't overlap, that nothing else writes to the port or takes bytes from it, and that the board calls `on_interrupt` when the port interrupts. Nothing checks those. They say nothing of time or of the wires, and take the meaning of the registers from uart.stet's data sheet.

## What's only tested
The tests run the driver on the simulator, with generated traffic, late interrupts, slow readers and stalls between register accesses, and compare what it reports with what happened on the wires. They also compare the trigger level with a plain model of its rules, and with how late each interrupt really was. Only they show that:
- On a port that follows its data sheet, the calls add up: every byte is delivered or sent in the end, at the right speed, unless it's cancelled.
- On the wire, just the bytes that `cancel_sending` counted are missing, and no more than 17 earlier ones finish after it.
- `has_finished_sending()` is true exactly when every byte that was accepted has left the wire or been cancelled.
- An overrun's mark is where bytes were really lost. With prompt interrupts, a byte is lost only when both the driver's buffer and the port's are full.
- The delay that's seen matches the real one, where bytes arrive to show it.
- A caller that keeps up loses nothing if no interrupt is more bytes late than 14 less `highest_level`.
- With flow control, nor does one that reads slowly, if the peer keeps within the allowance. No more than 17 bytes finish while CTS stays off, and the line never sticks in either direction.
- Time for which the peer is held off isn't taken for a delay.
- The steps for handing over drop nothing and don't leave the peer stopped, with or without flow control on either side.
- The trigger level falls after short bursts and settles on their length, and a stream takes one interrupt for every `highest_level` bytes.
- The settings and the allowance have the defaults that are given above.

That a program which adds the package can be released is only tested too. test/importers.sh releases the first program above, and a freestanding library on a board of its own. slow/importers.sh, which you run by hand, adds every call, flow control and buffers from 16 to 1,048,576.

To run the proofs, use `stet prove`, and for the tests, `stet test --scripts`.

## What's checked at run time
The driver's indexes and arithmetic are proved not to panic, short of receiving 2^63 bytes. It checks at run time that both buffer sizes are at least 16, and that the status register never counts more than sixteen bytes in a queue. It panics otherwise.
