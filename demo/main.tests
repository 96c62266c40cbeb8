import system { FakeLog, FakeStdout }

test "the shoppers' true curve and appeals are recovered" {
  model = Model.fit(simulate_shoppers(100_000))
  for point in model.groups()[0].curve {
    expect point.examination is some(chance)
      and (chance - examination[point.position - 1]).abs() <= 0.02
  }

  ranked = model.rankings("boots")[0].items
  expect ranked.map(estimate => estimate.item) == ["winter", "hiking", "rubber", "suede"]
  expect ranked.all(estimate => (estimate.chance - appeals[estimate.item]).abs() <= 0.02)
}

test "the report says what the log can't tell" {
  var stdout = FakeStdout.new()
  code = with Console = edit stdout, Log = FakeLog.new() { main() }
  report = stdout.out.utf8_lossy()
  expect code == 0
  expect report.contains("  5  examined can't tell (truly 0.15)\n")
  expect report.contains("  cowboy   7,555 clicks, uncorrected 0.08 (truly 0.50)\n")
  expect report.ends_with("Riding boots were never shown.\n")
}
