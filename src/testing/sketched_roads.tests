// Sketches of short mornings that the tests of several subjects use.

pub const quiet_road = """
  A,1 ..
  B,2 ..
  """

// Its long readings and its blockage call for both of the warnings.
pub const faulty_road = """
  A,1   .--------------.--------------.--------------.--------------
  B,1.6 .....00000000000000000000...................................
  C,2   .....00000000000000000000...................................
  """
