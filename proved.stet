// The rules that are about a run of samples, and not one call. Each run is a function in runs/ that
// drives a real Head through any samples that its types allow, and claims how that ends. Any answer
// may be lost. runs/hardware.stet has the sensors and wheels that the runs share.

// `fall_silent`: a head that loses answers isn't ready, and is faulty once it has lost too many.
import ./runs/link

// `walk`: however wheels rock, a working head counts those that pass, and has a reason for a fault.
// `idle`: with no wheel, every test ends in a verdict, and weak pulses never look like a wheel.
import ./runs/working

// `walk_with_drift`: however it drifts, a head that's ready has no wheel on it and the right count.
// `idle_with_drift`: drift alone never covers a head or makes it faulty.
// `drift_after_wheel`: once its wheels have gone, a head isn't faulted for a wheel's doing.
// `stand`: a head that has seen a wheel isn't ready while that stands on it, however weak it is.
import ./runs/drifting

// `stick`: a head with a stuck sensor soon stops being ready.
// `enfeeble`: so does one with a nearly dead sensor, even as a wheel arrives or leaves.
// `test_under_traffic`: it takes three wheels to get that sensor through a test with a lost answer.
import ./runs/broken
