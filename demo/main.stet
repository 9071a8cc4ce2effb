// Matches the peaks of a flame against a few substances. Wavelengths here are in picometres.

import emission { Index, Instrument }

const substances: List<(Text, List<Int>)> = [
  ("lithium", [460_290, 610_360, 670_780]),
  ("sodium", [330_237, 588_995, 589_592, 819_482]),
  ("potassium", [404_414, 766_490, 769_896]),
  ("blank", []),
]

fn main() {
  index = Index.new(substances.map(((_, wavelengths)) => wavelengths))

  for peak in [589_000, 766_500] {
    Console.print("peak at {peak} pm")
    for catalogue, answer in index.nearest(peak) {
      (name, _) = substances[catalogue]
      if answer is some(line) {
        Console.print("  {name}: {line.wavelength} pm, off by {(line.wavelength - peak).abs()}")
      } else {
        Console.print("  {name}: no line")
      }
    }
  }

  instrument = Instrument.new(index, shortest: 400_000, longest: 800_000, tolerance: 10)
  flame = [589_000, 766_500, 330_240, 589_590, 500_000, 769_900, 404_410]
  analysis = instrument.analyze(flame, least_score: 1_500_000)

  Console.print("flame of {flame.size} peaks")
  for substance in analysis.substances {
    (name, _) = substances[substance.catalogue]
    peaks = substance.matches.map(each => each.peak)
    Console.print("  {name}: score {substance.score}, from peaks {peaks}")
  }

  Console.print("  unexplained: {analysis.unexplained}, set aside: {analysis.set_aside}")
}
