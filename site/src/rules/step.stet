// One notch of a slider. Forward is to the north, to a later date or time, or clockwise.
pub table Step | sign: Int {
  back         | -1
  forward      | 1
}
