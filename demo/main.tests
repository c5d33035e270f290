import system { FakeLog, FakeStdout }

test "the applicant gets three ways to the loan, and none is to wait" {
  var stdout = FakeStdout.new()
  code = with Console = edit stdout, Log = FakeLog.new() { main() }
  expect code == 0
  expect stdout.out.utf8_lossy().lines() == [
    "You could repay debt and get a permanent contract:",
    "  income from 38000 to 40000, debt from 9000 to 7000, savings from 2500 to 500, "
      + "job from temporary to permanent (effort 16)",
    "You could find a cosigner:",
    "  cosigner from no to yes (effort 25)",
    "You could earn more:",
    "  income from 38000 to 50000 (effort 36)",
  ]
}
