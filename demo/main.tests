import system { FakeLog, FakeStdout }

test "the demo finds the carboxyl group and its parts" {
  var stdout = FakeStdout.new()
  code = with Console = edit stdout, Log = FakeLog.new() { main() }
  expect code == 0
  expect stdout.out.utf8_lossy() == """
    A batch of 4:
      C0-C1 is in ethanol, acetone, acetic acid, glycine (see atoms [0, 1] of ethanol)
      C0-C1 C1-O2 is in ethanol, acetic acid, glycine (see atoms [0, 1, 2] of ethanol)
      C0-C1 C1-O2 C1=O3 is in acetic acid, glycine (see atoms [0, 1, 3, 2] of acetic acid)
      C0-C1 C1=O2 is in acetone, acetic acid, glycine (see atoms [0, 1, 3] of acetone)
    A batch of 3:
      C0-O1 is in ethanol, acetic acid, glycine (see atoms [1, 2] of ethanol)
      C0-O1 C0=O2 is in acetic acid, glycine (see atoms [1, 3, 2] of acetic acid)
      C0=O1 is in acetone, acetic acid, glycine (see atoms [1, 3] of acetone)

    """
}
