// This file is only here for its proofs. The package's users can't import it.
import ./compass { Compass, Heading }
import ./sensors { Accelerometer, Magnetometer }
import ./simulation { Device }

// Whether a read allocates depends on who provides the ports, so this names a provider.
pub fn read_simulated(edit driver: Compass, edit device: Device) -> Heading {
  claim never allocates

  with Magnetometer, Accelerometer = edit device { driver.read() }
}
