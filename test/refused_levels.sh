#!/bin/sh
# A highest level outside 1 to 14 never reaches the port. The compiler refuses one that's written
# out, and one that's only known at run time stops the program before `open` is called.
set -eu

mkdir -p tmp

# Writes a program that opens the port with that expression as its highest level.
write_program() {
  cat > tmp/refused_levels.stet <<END
import serialport { Driver, Settings }
import ../simulator { Simulator }
import ../uart { Uart }

fn main() {
  settings = Settings { clock_hz: 1_843_200, highest_level: $1 }
  Log.line("opening")
  with Uart = Simulator.new() { _ = Driver<256, 256>.open(settings, 115_200) }
}
END
}

fail() {
  echo "$1" >&2
  exit 1
}

for level in 0 15; do
  write_program "$level"
  if report=$(stet check tmp/refused_levels.stet 2>&1); then fail "$level compiled"; fi
  echo "$report" | grep -q 'literal-range.*`Level`' || fail "$report"
done

write_program 'Env.args()[0].to_int() else panic("not a number")'
stet build tmp/refused_levels.stet -o tmp/refused_levels

for level in 1 14; do
  report=$(tmp/refused_levels "$level" 2>&1)
  [ "$report" = opening ] || fail "$report"
done

for level in -1 0 15 16 257; do
  if report=$(tmp/refused_levels "$level" 2>&1); then fail "$level opened the port"; fi
  echo "$report" | grep -q 'not a valid Level' || fail "$report"
  if echo "$report" | grep -q opening; then fail "$level got as far as open"; fi
done

rm tmp/refused_levels.stet tmp/refused_levels
