// Every read and write of a file. The user types where to save, so the limits in package.stet can't
// keep the program off the original, and this module does.
import io
import system

// A message for the user.
pub data Failure { message: Text }

// There's already a file with the name, and it wasn't to be replaced.
pub data Exists {}

// The file that's being examined. The built-in sample has no path.
pub type Original { pub readonly path: Path? }

pub fn Original.built_in() -> Original { Original { path: none } }

pub fn Original.open(path: Path) -> (Original, List<u8>) {
  (Original { path }, io.read(path) catch e { fail failure(e) })
}

// Returns none if there's no such file.
pub fn read(name: Str) -> List<u8>? {
  io.read(system.any_path(name)) catch e {
    if e.reason is :missing { return none }
    fail failure(e)
  }
}

pub fn is_same_file(first: Str, second: Str) -> Bool {
  io.is_same_file(system.any_path(first), system.any_path(second)) catch e { fail failure(e) }
}

// Writes another file, whole or not at all.
pub fn Original.save_other(self, name: Str, bytes: [u8], may_replace: Bool) {
  // Nothing is written until the system has said that the name doesn't lead to the original, as it
  // could by another spelling or a link.
  claim before io.save(target, _, _) {
    if @path is some(original) {
      io.is_same_file(first: original, second: target) returned false
    }
  }

  claim if not may_replace { io.save never called }
  claim never uses files except [files.read, io.save, io.save_new]

  // It only succeeds once these very bytes are saved.
  claim if succeeds {
    (any io.save(_, saved, _) returned _ { saved == bytes })
      or (any io.save_new(_, saved) returned _ { saved == bytes })
  }

  target = system.any_path(name)
  {
    if @path is some(original) and io.is_same_file(original, target) {
      fail Failure { message: "{name} is your original file, which is never changed" }
    }

    if may_replace { io.save(target, bytes) } else { io.save_new(target, bytes) }
  } catch io.Error(e) {
    if e.reason is :exists { fail Exists {} }
    fail failure(e)
  }
}

fn failure(error: io.Error) -> Failure { Failure { message: error.unquoted() } }
