import system { FakeLog, FakeStdout }

test "the video's blocks come back with the last snapshot that has it" {
  var stdout = FakeStdout.new()
  code = with Console = edit stdout, Log = FakeLog.new() { main() }
  expect code == 0
  expect stdout.out.utf8_lossy() == """
    506 blocks are in use.
      09:00 has essay, video. Deleting it would free 2 blocks.
      10:00 has essay, video. Deleting it would free 1 block.
      11:00 has essay. Deleting it would free 0 blocks.
    Deleting 09:00 freed 2 blocks.
    504 blocks are in use.
      10:00 has essay, video. Deleting it would free 502 blocks.
      11:00 has essay. Deleting it would free 0 blocks.
    The video is still in 10:00, with 2048000 bytes.
    Deleting 10:00 freed 502 blocks.
    After the cat's visit, the essay says: It was a meow and stormy night.
    After a rollback, the essay says: It was a dark and stormy night.

    """
}
