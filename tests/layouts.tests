// Lets a test choose an index's layout, by the unit that it multiplies its wavelengths by.

pub table Layout | unit: Int {
  compact        | 1
  wide           | 1 << 40
}
