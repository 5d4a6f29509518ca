// Corrections for counters whose clocks or cables differ.
import ./instants { second }

const day = 24 * 3600 * second

// How many nanoseconds a counter's times are ahead. That much is taken off each of them.
pub type Correction = Int where -day <= it <= day
