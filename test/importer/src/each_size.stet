// Every call, with flow control or without, at buffer sizes from the smallest up.

import acme/serialport { FlowControl, Settings }
import acme/serialport/uart { Uart }
import ./board { Board }
import ./every_call { use_every_call }  // test/importers.sh copies this from the package.

export fn use_each_size(allowance: Int?, baud: u32, edit buffer: [u8]) {
  flow_control = allowance.map(frames => FlowControl { allowance: frames })
  settings = Settings { clock_hz: 1_843_200, flow_control }
  with Uart = Board {} {
    use_every_call<16, 16>(settings, baud, edit buffer)
    use_every_call<17, 300>(settings, baud, edit buffer)
    use_every_call<1000, 17>(settings, baud, edit buffer)
    use_every_call<65_536, 65_536>(settings, baud, edit buffer)
  }
}
