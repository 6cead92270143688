import system { FakeLog, FakeStdout }

test "the demo lines up its pieces, and shows ties and puzzles that nothing fits" {
  var stdout = FakeStdout.new()
  code = with Console = edit stdout, Log = FakeLog.new() { main() }
  expect code == 0
  expect stdout.out.utf8_lossy() == """
    walk : walked :: talk : talked
      |walk|  |
      |walk|ed|
      |talk|  |
      |talk|ed|
    IMG_0042.raw : thumb_0042.jpg :: IMG_7310.raw : thumb_7310.jpg
      |IMG  |_0042.|raw|
      |thumb|_0042.|jpg|
      |IMG  |_7310.|raw|
      |thumb|_7310.|jpg|
    kataba : kutiba :: darasa : durisa or durasi or darusi
    go : went :: walk : (nothing fits)
    carry:
      1. carried, like marry/married and hurry/hurried
    ring:
      1. rang, like sing/sang
      1. ringed, like ping/pinged
    go:
      1. went, like go/went
    3 right, 0 wrong
    hop: hopped
    jump: too_far
    toy: toied

    """
}
