import system { FakeLog, FakeStdout }

test "the demo finds sodium and potassium in the flame" {
  var stdout = FakeStdout.new()
  code = with Console = edit stdout, Log = FakeLog.new() { main() }
  expect code == 0
  expect stdout.out.utf8_lossy() == """
    peak at 589000 pm
      lithium: 610360 pm, off by 21360
      sodium: 588995 pm, off by 5
      potassium: 766490 pm, off by 177490
      blank: no line
    peak at 766500 pm
      lithium: 670780 pm, off by 95720
      sodium: 819482 pm, off by 52982
      potassium: 766490 pm, off by 10
      blank: no line
    flame of 7 peaks
      potassium: score 2999058, from peaks [1, 5, 6]
      sodium: score 1999688, from peaks [0, 3]
      unexplained: [4], set aside: [2]

    """
}
