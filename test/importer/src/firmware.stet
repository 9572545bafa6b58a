// The least firmware that receives, as a library for C.

import acme/serialport { Driver, Settings }
import acme/serialport/uart { Uart }
import ./board { Board }

export fn receive(edit buffer: [u8]) -> Int {
  with Uart = Board {} {
    var driver = Driver<256, 256>.open(Settings { clock_hz: 1_843_200 }, 115_200) catch _ {
      return -1
    }

    driver.on_interrupt()
    if driver.read(edit buffer) is :bytes(count) { count } else { 0 }
  }
}
