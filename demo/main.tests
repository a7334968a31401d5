import system { FakeLog, FakeStdout }

test "the skeleton is worth nothing, but loads first for the hero's sake" {
  var stdout = FakeStdout.new()
  code = with Console = edit stdout, Log = FakeLog.new() { main() }
  expect code == 0
  expect stdout.out.utf8_lossy() == """
    25 ms: skeleton
    35 ms: hero
    65 ms: terrain
    85 ms: sky
    100 ms: cape
    140 ms: trees
    The weighted sum is 2355.

    Why:
    hero (weight 30 in 10 ms) joins skeleton

    The groups, best first:
    skeleton + hero (weight 30 in 35 ms)
    terrain (weight 9 in 30 ms)
    sky (weight 4 in 20 ms)
    cape (weight 1 in 15 ms)
    trees (weight 2 in 40 ms)

    """
}
