import system { FakeLog, FakeStdout }

test "the encoder's claim outlives the camera" {
  var stdout = FakeStdout.new()
  code = with Console = edit stdout, Log = FakeLog.new() { main() }
  expect code == 0
  expect stdout.out.utf8_lossy() == """
    The camera (plug-in 1) fills a frame, and hands out its pixels' address.
    The encoder (plug-in 2) claims it, and is charged 4064 bytes.
    The widget's claim is refused: the component's quota would be exceeded.
      the frame is owned by plug-in 1, and claimed by plug-ins [2]
    The camera is shut down.
      the frame is owned by nobody, and claimed by plug-ins [2]
    The encoder reads "a heron", and lets go.
      the frame is gone

    """
}
