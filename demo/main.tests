import system { FakeLog, FakeStdout }

test "the demo rebuilds the streets, keeps one treasure, mends the coast and finds the clone" {
  var stdout = FakeStdout.new()
  code = with Console = edit stdout, Log = FakeLog.new() { main() }
  expect code == 0
  printed = stdout.out.utf8_lossy()
  (_, after_title) = printed.cut_text("Filled:\n")
  filled = (try after_title).lines().first_items(13).map(line => line.replace("XX", "##"))
  expect filled[1] == filled[0] and filled[2] == ".".repeat(56)
  expect [3, 6, 9].all(y => filled[y] == filled[12])
  expect [4, 5, 7, 8, 10].all(y => filled[y] == filled[11])
  expect (try after_title).count("XX") == 1
  expect printed.contains("\n0 bad joins are left.")
  expect printed.contains("moved by (31, 17)") and printed.contains("moved by (-31, -17)")
}
