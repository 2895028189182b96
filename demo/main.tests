import system { FakeLog, FakeStdout }

test "the fair's plan has the oven left out and the fountain refused" {
  var stdout = FakeStdout.new()
  code = with Console = edit stdout, Log = FakeLog.new() { main() }
  expect code == 0
  expect stdout.out.utf8_lossy().lines() == [
    "Refused Motor[0].input (Fountain): a rating in watts needs a power factor",
    "L1: 15.75 A for Festoons, Tea urn",
    "L2: 17.58 A for Carousel, Castle blower",
    "L3: 17.51 A for Stage left, Stage right, Sound system",
    "No room for Pizza oven, which draws 26.00 A",
  ]
}
