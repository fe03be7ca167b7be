import system { FakeLog, FakeStdout }

test "the demo prints its report" {
  var stdout = FakeStdout.new()
  code = with Console = edit stdout, Log = FakeLog.new() { main() }
  expect code == 0
  expected = """
    Store   Ratio  Weight  Pooled without it
    Leeds    1.50   36.4%  1.13 (0.92 to 1.40)  decisive
    York     1.27   16.0%  1.25 (0.99 to 1.58)  decisive
    Hull     7.00    0.4%  1.25 (1.03 to 1.51)  corrected for a zero
    Bath     1.04   21.3%  1.33 (1.08 to 1.63)
    Exeter   1.11   25.9%  1.31 (1.04 to 1.65)

    Truro is excluded: neither group had an event, so there's no ratio.
    Dover is excluded: it can't be put on the scale of the analysis.

    Pooled ratio: 1.26 (1.04 to 1.52)
    Disagreement beyond chance: 15%
    The next store: 0.82 to 1.93
    In the north: 1.45 (1.17 to 1.81)
    In the south: 1.08 (0.85 to 1.38)
    Difference between regions: p = 0.174
    """

  expect stdout.out.utf8_lossy() == expected + "\n"
}
