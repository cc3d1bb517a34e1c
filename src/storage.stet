// Every read and write of a file. The user types where to save, so the limits in package.stet can't
// keep the program off the original, and this module does.
import io
import system { Stat }

// A message for the user.
pub data Failure { message: Text }

// There's already a file with the name, and it wasn't to be replaced.
pub data Exists {}

// The file that's being examined. The built-in sample has no source.
pub type Original { pub readonly source: Source? }

// `stat` identifies the file that was read, under any name.
pub data Source { path: Path, stat: Stat }

// Keep this for as long as the Original. While the file is open, the system can't give its identity
// to a new one, which would then be refused as the original.
pub type Hold { file: io.File? }

pub fn Hold.of_nothing() -> Hold { Hold { file: none } }

pub fn Original.built_in() -> Original { Original { source: none } }

pub fn Original.open(path: Path) -> (Original, List<u8>, Hold) {
  {
    file = io.open(path)
    (Original { source: Source { path, stat: file.stat() } }, file.read_all(), Hold { file })
  } catch e {
    fail failure(e)
  }
}

// Returns none if there's no such file.
pub fn read(name: Str) -> List<u8>? {
  io.read(system.any_path(name)) catch e {
    if e.reason is :missing { return none }
    fail failure(e)
  }
}

pub fn is_same_file(first: Str, second: Str) -> Bool {
  io.is_same_file(system.any_path(first), system.any_path(second)) catch e { fail failure(e) }
}

// Writes another file, whole or not at all.
pub fn Original.save_other(self, name: Str, bytes: [u8], may_replace: Bool) {
  // Nothing is replaced until the system has said that the name leads neither to the file that was
  // read, wherever that is now, nor to one that has taken its place.
  claim before io.save(target, _, _) {
    if @source is some(source) {
      io.is_same_file(first: source.path, second: target) returned false
        and any io.stat(asked) returned found {
          asked == target and if found is some(other) { not other.is_same_file(source.stat) }
        }
    }
  }

  claim if not may_replace { io.save never called }
  claim never uses files except [files.read, io.save, io.save_new]

  // It only succeeds once these very bytes are saved.
  claim if succeeds {
    (any io.save(_, saved, _) returned _ { saved == bytes })
      or (any io.save_new(_, saved) returned _ { saved == bytes })
  }

  target = system.any_path(name)
  {
    if @source is some(source) {
      was_read = io.stat(target) is some(found) and found.is_same_file(source.stat)
      if was_read or io.is_same_file(source.path, target) {
        fail Failure { message: "{name} is your original file, which is never changed" }
      }
    }

    if may_replace { io.save(target, bytes) } else { io.save_new(target, bytes) }
  } catch io.Error(e) {
    if e.reason is :exists { fail Exists {} }
    fail failure(e)
  }
}

fn failure(error: io.Error) -> Failure { Failure { message: error.unquoted() } }
