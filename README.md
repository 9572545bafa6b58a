# serialport
An interrupt-driven serial port driver, as a Stet package. SPEC.md describes it, and NOTES.md lists its rules.
