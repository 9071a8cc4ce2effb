// An emission line. Its position is its index in the list that the catalogue was made from. If the
// wavelength is repeated there, that's the index of the first.
pub data Line { wavelength: Int, position: Size }
