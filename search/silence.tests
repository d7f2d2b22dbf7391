// A tone of about 76 Hz under this envelope, and then zeros.
fn is_gated(level: fn(F64) -> F64) -> Bool {
  signal = List.filled_by(24_000, n => F32(level(F64(n)) * (F64(n) / 100.0).cos()))
  Silence(signal, 48_000).is_gate(signal, 48_000)
}

test "a quiet tone that sinks into silence faster than it was decaying was gated" {
  expect is_gated(n => (-n / 5000.0).exp() * ((16_000.0 - n) / 4800.0).clamp(0.0, 1.0))
}

test "one that sinks at its own pace wasn't, however fast" {
  pace = each(150.0, 500.0, 2000.0)
  expect not is_gated(n => if n < 11.0 * pace { (-n / pace).exp() } else { 0.0 })
}
