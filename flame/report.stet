// Turns the winners and the fates into the Analysis that a caller gets.

part of flame

// Lists each peak under its fate. These fates are in order of peak number, and not of rank.
pub fn report(winners: [Winner], chances: [Int], fates: [Fate]) -> Analysis {
  claim are_reported(result.substances, winners, chances, fates, fates.size)
  claim every peak in result.unexplained { peak < fates.size and fates[peak] is :open }
  claim every peak in result.set_aside { peak < fates.size and fates[peak] is :set_aside }
  claim every peak in 0..fates.size { result.set_aside.has(peak) == (fates[peak] is :set_aside) }
  claim every peak in 0..fates.size { result.times_reported(peak) == 1 }
  claim every round, substance in result.substances {
    substance.matches.size == count_matched(fates, round)
      and result.open_in(round) == count_open(fates, round)
  }

  var substances = winners.map(winner => {
    Substance {
      catalogue: winner.catalogue,
      chance: chances[winner.catalogue],
      score: winner.score,
      matches: [],
    }
  })

  var unexplained = List<Size>(), set_aside = List<Size>()
  for peak, fate in fates {
    // The peaks so far are each listed once, under their own fates.
    invariant are_reported(substances, winners, chances, fates, peak)
    invariant every each in 0..fates.size {
      Analysis { substances, unexplained, set_aside }.times_reported(each) == Int(each < peak)
    }

    invariant every round, substance in substances {
      substance.matches.size == count_matched(fates[..peak], round)
    }

    invariant every round in 0..substances.size {
      Analysis { substances, unexplained, set_aside }.open_in(round)
        == count_open(fates[..peak], round)
    }

    match fate {
      :matched(credit) => substances[credit.round].matches.push(Match { peak, line: credit.line })
      :open => unexplained.push(peak)
      :set_aside => set_aside.push(peak)
    }
  }

  Analysis { substances, unexplained, set_aside }
}
