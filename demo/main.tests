import system { FakeLog, FakeStdout }

test "the searches skip the batches that they don't need" {
  var stdout = FakeStdout.new()
  code = with Console = edit stdout, Log = FakeLog.new() { main() }
  expect code == 0
  expect stdout.out.utf8_lossy() == """
    Mon: 17 (1), 1001 to 1009 (5), 9999 (1)
    Tue: 250 (1), 2001 to 2008 (4), 9999 (2)
    Wed: 1004 (1), 3001 to 3007 (5), 9999 (1)
    All: 17 to 250 (2), 1001 to 1009 (6), 2001 to 2008 (4), 3001 to 3007 (5), 9999 (4)
    Order 2005: found 1, by reading 1 of 3 batches
    Orders 4000 to 5000: found 0, by reading 0 of 3 batches
    Orders from 1000: found 19, by reading 2 of 3 batches
    Real orders from 3000: found 5, by reading 1 of 3 batches
    Mon: 3 of 3 delays are missing
    Tue: 1 of 4 delays are missing
    Wed: 0 of 4 delays are missing
    In Europe and not quick: found 1, by reading 1 of 3 batches
    In Europe or quick: found 9, by reading 3 of 3 batches
    No delay: found 4, by reading 1 of 3 batches

    """
}
