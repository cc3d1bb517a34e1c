import file_details
import system { FakeDisk }

with Fs, Disk, FileInfo, FileControl = FakeDisk.new()

fn opened() -> Original {
  io.save("data", "rows")
  Original.open("data").0
}

test "the original isn't written to by any name" {
  original = opened()
  io.make_folders("folder")
  file_details.make_symlink("data", "shortcut")
  name = each("data", "./data", "folder/../data", "shortcut")
  expect original.save_other(name, "copy", each(true, false)) fails Failure { .. }
  expect read("data") == "rows"
}

test "another file is replaced only if that's allowed" {
  original = opened()
  original.save_other("copy", "one", may_replace: false)
  expect original.save_other("copy", "two", may_replace: false) fails Exists {}
  expect read("copy") == "one"

  original.save_other("copy", "two", may_replace: true)
  expect read("copy") == "two" and read("missing") is none
}

test "a full disk leaves the old file whole" {
  original = opened()
  original.save_other("copy", "one", may_replace: false)
  Fs.free_bytes = 5
  expect original.save_other("copy", "much longer", may_replace: true) fails Failure { .. }
  expect read("copy") == "one"
}
