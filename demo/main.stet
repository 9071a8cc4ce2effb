// Matches the peaks of a flame against a few substances. Wavelengths here are in picometres.

import emission { Index }

const substances: List<(Text, List<Int>)> = [
  ("lithium", [460_290, 610_360, 670_780]),
  ("sodium", [330_237, 588_995, 589_592, 819_482]),
  ("potassium", [404_414, 766_490, 769_896]),
  ("blank", []),
]

fn main() {
  index = Index.new(substances.map(((_, wavelengths)) => wavelengths))

  for peak in [589_000, 766_500] {
    Console.print("peak at {peak} pm")
    for catalogue, answer in index.nearest(peak) {
      (name, _) = substances[catalogue]
      if answer is some(line) {
        Console.print("  {name}: {line.wavelength} pm, off by {(line.wavelength - peak).abs()}")
      } else {
        Console.print("  {name}: no line")
      }
    }
  }
}
