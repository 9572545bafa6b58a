// Makes each of the driver's calls, so that proved.stet can prove them all at its buffer sizes, and
// test/importers.sh can check them all in an importer. test/every_call.sh fails if one is missing.

import ./serialport { Driver, Settings }

pub fn use_every_call<receive_size, send_size>(settings: Settings, baud: u32, edit buffer: [u8]) {
  var driver = Driver<receive_size, send_size>.open(settings, baud) catch _ { return }
  driver.on_interrupt()
  _ = driver.read(edit buffer)
  _ = driver.write(buffer)
  _ = driver.cancel_sending()
  driver.set_speed(baud) catch _ {}
  _ = (driver.position(), driver.send_room(), driver.trigger_level(), driver.is_changing_speed())
  _ = (driver.is_holding_peer_off(), driver.is_waiting_for_cts(), driver.has_finished_sending())
}
