import system { FakeLog, FakeStdout }

test "the radio beeps once for each warning about Dargo, and never for Omeo" {
  var stdout = FakeStdout.new()
  code = with Console = edit stdout, Log = FakeLog.new() { main() }
  expect code == 0
  expect stdout.out.utf8_lossy().lines() == [
    "0:01 BEEP #2 Watch and Act: Mitchell River is rising. Move stock uphill.",
    "0:04 BEEP #1 Advice: Smoke near Dargo. Stay informed.",
    "1:06 #1 withdrawn (revised)",
    "1:10 BEEP #1 Emergency Warning: Bushfire north of Dargo. Leave now by Dargo Road.",
    "2:33 #1 withdrawn (cancelled)",
    "Still showing: Mitchell River is rising. Move stock uphill.",
  ]
}
