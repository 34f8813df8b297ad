import system { FakeDisk, FakeLog, FakeStdout }

with Fs, Disk, FileInfo, FileControl = FakeDisk.new(),
  Console = FakeStdout.new(),
  Log = FakeLog.new()

test "the demo writes a whole PPM file" {
  compose("pan.ppm", 30)
  header = "P6 960 30 255\n"
  picture = io.read("pan.ppm")
  expect picture.starts_with(header) and picture.size == header.size + 960 * 30 * 3
}
