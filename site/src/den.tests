// Short logs of a den and a loft, which the page tests share. The figures can be found by hand.

// The first 45 minutes are in doubt, so six hours count. Someone sits still from 19:01 to 19:13,
// and the cat comes by at 22:00.
pub const den_log = """
  2027-01-05 17:15, den motion, off
  2027-01-05 19:00, den motion, on
  2027-01-05 19:01, den motion, off
  2027-01-05 19:13, den motion, on
  2027-01-05 19:14, den motion, off
  2027-01-05 21:00, den motion, off
  2027-01-05 22:00, den motion, on
  2027-01-05 22:01, den motion, off
  2027-01-06 00:00, den motion, off
  2027-01-05 17:15, den lux, 400
  2027-01-05 19:00, den lux, 1
  2027-01-05 21:00, den lux, 1
  2027-01-05 22:30, den lux, 1
  2027-01-06 00:00, den lux, 1
  """

// Three hours, of which the first 45 minutes are in doubt.
pub const loft_log = """
  2027-01-05 17:00, loft motion, off
  2027-01-05 18:00, loft motion, on
  2027-01-05 18:01, loft motion, off
  2027-01-05 20:00, loft motion, off
  """

// Someone sits still from 20:01 to 20:13, and the cat comes by twice. 24 hours count.
pub const night_log = """
  2027-01-05 11:15, den motion, off
  2027-01-05 20:00, den motion, on
  2027-01-05 20:01, den motion, off
  2027-01-05 20:13, den motion, on
  2027-01-05 20:14, den motion, off
  2027-01-06 02:00, den motion, on
  2027-01-06 02:01, den motion, off
  2027-01-06 02:13, den motion, on
  2027-01-06 02:14, den motion, off
  2027-01-06 12:00, den motion, off
  """

// Five hours, of which the first 45 minutes are in doubt.
pub const one_movement = """
  2027-01-05 17:00 den motion off
  2027-01-05 19:00 den motion on
  2027-01-05 19:01 den motion off
  2027-01-05 20:30 den motion off
  2027-01-05 22:00 den motion off
  """
