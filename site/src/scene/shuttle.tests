import ../craft/skein_helpers { speckled }

test "the shuttle goes out and back without a jump, and the thread settles behind it" {
  var at_work = Weaver(Loom(speckled(1))), before = Throw.of(at_work), farthest: F32 = 0.0
  for _ in 0..199 {
    at_work.step(0.002)
    now = Throw.of(at_work)
    expect (now.at.x - before.at.x).abs() < 3.0 and 0 <= now.reeled - before.reeled <= 6
    farthest = max(farthest, now.at.x)
    before = now
  }

  expect farthest > 177.0 and before.at.x < 0.0 and before.reeled == 180 + 177
}
