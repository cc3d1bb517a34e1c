import file_details
import system { FakeDisk }

with Fs, Disk, FileInfo, FileControl = FakeDisk.new()

fn opened() -> (Original, Hold) {
  io.save("data", "rows")
  (original, _, hold) = Original.open("data")
  (original, hold)
}

test "the original isn't written to by any name" {
  (original, _hold) = opened()
  io.make_folders("folder")
  file_details.make_symlink("data", "shortcut")
  name = each("data", "./data", "folder/../data", "shortcut")
  consent: Consent = each(:withheld, :given([name]), :assumed)
  expect original.save_other(name, "copy", consent) fails Failure { .. }
  expect read("data") == "rows"
}

test "another file is replaced only if that's allowed" {
  (original, _hold) = opened()
  original.save_other("copy", "one", consent: :withheld)
  consent: Consent = each(:withheld, :given(["another"]))
  expect original.save_other("copy", "two", consent) fails Exists { names: ["copy"] }
  expect read("copy") == "one"

  original.save_other("copy", "two", consent: :given(["copy"]))
  expect read("copy") == "two" and read("missing") is none
}

test "unless the rows are a regular file's, a file with contents is replaced only if that's agreed" {
  Fs.files["/dev/tape"] = copy "rows".bytes
  original = each(Original.open("/dev/tape").0, Original.built_in())
  io.save("empty", "")
  for name in ["new", "empty"] {
    original.save_other(name, "one", consent: :assumed)
    expect original.save_other(name, "two", consent: :assumed) fails Failure { .. }
    expect read(name) == "one"

    original.save_other(name, "two", consent: :given([name]))
    expect read(name) == "two"
  }
}

test "a full disk leaves the old file whole" {
  (original, _hold) = opened()
  original.save_other("copy", "one", consent: :withheld)
  Fs.free_bytes = 5
  expect original.save_other("copy", "much longer", consent: :given(["copy"])) fails Failure { .. }
  expect read("copy") == "one"
}

// What another program, or this one, may do to the files in a folder. Each u8 picks a name.
type Step = rename(u8, u8) | link(u8, u8) | replace(u8) | remove(u8) | save(u8)

type Steps = List<Step> where it.size <= 30

const names: List<Text> = ["data", "a", "b"]

fn name_of(pick: u8) -> Text { names[pick % names.size] }

fn path_of(pick: u8) -> Path { system.any_path(name_of(pick)) }

test "wherever the original goes, it's never written to, and other files still can be" (
  steps: Steps,
) {
  (original, _hold) = opened()
  for step in steps {
    match step {
      :rename(from, to) => if io.exists(path_of(from)) { io.rename(path_of(from), path_of(to)) }
      :link(from, at) => if io.exists(path_of(from)) and not io.exists(path_of(at)) {
        file_details.make_hard_link(path_of(from), path_of(at))
      }
      :replace(at) => io.save(path_of(at), "other")
      :remove(at) => io.remove(path_of(at))
      :save(at) => {
        // A file that has taken the original's name is kept too, since it may be a corrected one.
        before = read(name_of(at))
        if before == "rows" or io.is_same_file("data", path_of(at)) {
          expect original.save_other(name_of(at), "copy", consent: :given(names)) fails Failure {
            ..,
          }

          expect read(name_of(at)) == before
        } else {
          original.save_other(name_of(at), "copy", consent: :given(names))
          expect read(name_of(at)) == "copy"
        }
      }
    }
  }
}
