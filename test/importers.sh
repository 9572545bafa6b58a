#!/bin/sh
# Programs that add the package as README.md says can be released. Their releases prove the driver's
# guards again, for their own buffer sizes and boards, so a release of this project can't show that.
# The releases that would take this past a minute are left to slow/importers.sh.
set -eu

project=$PWD
scratch=$(mktemp -d)
trap 'rm -rf "$scratch"' EXIT

fail() {
  echo "$1" >&2
  exit 1
}

quietly() {
  report=$("$@" 2>&1) || fail "$* failed: $report"
}

# The package is added from a copy, since other scripts write to this folder while this one runs.
mkdir "$scratch/serialport"
cp -R ./*.stet claims "$scratch/serialport"
cd "$scratch"
quietly stet new app tool empty
cd app
quietly stet add ../serialport acme/serialport

# Releases and runs README.md's first example, with these buffer sizes.
release_example() {
  awk '/^```/ { fences++; next } fences == 1' "$project/README.md" |
    sed "s/Driver<256, 256>/Driver<$1>/" > src/main.stet
  grep -q "Driver<$1>" src/main.stet || fail "the example has no buffer sizes to change"
  quietly stet release
  printed=$(out/main)
  [ "$printed" = "received hi
parity_error(63) at 2" ] || fail "with buffers of $1, the example printed: $printed"
}

release_example '256, 256'

# Firmware for C, on a board whose registers are only known at run time.
cat > src/board.stet <<'END'
import acme/serialport/uart { Divisor, Parity, TriggerLevel, Uart }

pub port Registers {
  load(address: u8) -> u16
  store(address: u8, value: u16)
}

pub data Board {}

pub Board is Uart {
  fn read_status(self) -> u16 { Registers.load(0) }
  fn read_data(self) -> u16 { Registers.load(1) }
  fn write_data(self, byte: u8) { Registers.store(1, byte) }

  fn write_line(self, divisor: Divisor, parity: Parity) {
    Registers.store(2, divisor)
    Registers.store(3, u16(Int(parity)))
  }

  fn write_trigger(self, level: TriggerLevel) { Registers.store(4, u16(level)) }
  fn write_interrupts(self, causes: u8) { Registers.store(5, causes) }
  fn write_rts(self, is_on: Bool) { Registers.store(6, if is_on { 1 } else { 0 }) }
}
END

cat > src/firmware.stet <<'END'
import acme/serialport { Driver, Settings }
import acme/serialport/uart { Uart }
import ./board { Board }

export fn receive(edit buffer: [u8]) -> Int {
  with Uart = Board {} {
    var driver = Driver<256, 256>.open(Settings { clock_hz: 1_843_200 }, 115_200) catch _ {
      return -1
    }

    driver.on_interrupt()
    if driver.read(edit buffer) is :bytes(count) { count } else { 0 }
  }
}
END

quietly stet release src/firmware.stet --lib c --freestanding -o out/firmware

# Every call, with flow control or without, at buffer sizes from the smallest up.
cat > src/every_call.stet <<'END'
import acme/serialport { Driver, FlowControl, Settings }
import acme/serialport/uart { Uart }
import ./board { Board }

export fn use_each_size(allowance: Int?, baud: u32, edit buffer: [u8]) {
  flow_control = allowance.map(frames => FlowControl { allowance: frames })
  settings = Settings { clock_hz: 1_843_200, flow_control }
  use_every_call<16, 16>(settings, baud, edit buffer)
  use_every_call<17, 300>(settings, baud, edit buffer)
  use_every_call<1000, 17>(settings, baud, edit buffer)
  use_every_call<65_536, 65_536>(settings, baud, edit buffer)
}

fn use_every_call<receive_size, send_size>(settings: Settings, baud: u32, edit buffer: [u8]) {
  with Uart = Board {} {
    var driver = Driver<receive_size, send_size>.open(settings, baud) catch _ { return }
    driver.on_interrupt()
    _ = driver.read(edit buffer)
    _ = driver.write(buffer)
    _ = driver.cancel_sending()
    driver.set_speed(baud) catch _ {}
    _ = (driver.position(), driver.send_room(), driver.trigger_level(), driver.is_changing_speed())
    _ = (driver.is_holding_peer_off(), driver.is_waiting_for_cts(), driver.has_finished_sending())
  }
}
END

"$project/test/guards.sh" src/every_call.stet

if [ "${1:-}" = --all ]; then
  quietly stet release src/every_call.stet --lib c --freestanding -o out/every_call
  for sizes in '64, 48' '16, 16' '1_048_576, 4096'; do release_example "$sizes"; done
fi
