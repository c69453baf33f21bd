// This file is only here for its proofs. The package's users can't import it.
import ./compass { Compass, Heading }
import ./sensors { Accelerometer, Magnetometer }
import ./simulation { Device }

// Whether a read allocates depends on who provides the ports, so this names a provider.
pub fn read_simulated(edit driver: Compass, edit device: Device) -> Heading {
  claim never allocates

  with Magnetometer, Accelerometer = edit device { driver.read() }
}

// No 20 reads in a row have a second full reset after one that was answered, whatever state the
// compass starts in, and whatever the sensors say.
pub fn read_twenty_times(edit driver: Compass) {
  claim before Magnetometer.restore { not (Magnetometer.restore returned _) }

  for done in 0..20 {
    invariant if Magnetometer.restore returned _ { driver.reads_without_reset() >= 20 - done }

    _ = driver.read() catch _ { continue }
  }
}
