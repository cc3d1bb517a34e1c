// Every read and write of a file. The user types where to save, so the limits in package.stet can't
// keep the program off the original, and this module does.
import file_details
import io
import system { Stat }

// A message for the user.
pub data Failure { message: Text }

// There are already files with these names, and they weren't to be replaced.
pub data Exists { names: List<Text> }

// Which files the user lets a save replace. It's assumed for any where there's nobody to ask.
pub type Consent = withheld | given(names: List<Text>) | assumed

pub fn Consent.covers(self, name: Str) -> Bool {
  match self {
    :withheld => false
    :given(names) => names.has(name)
    :assumed => true
  }
}

// The file that's being examined. The built-in sample has no source.
pub type Original { pub readonly source: Source? }

pub data Source {
  path: Path,
  // This identifies the file that was read, under any name.
  stat: Stat,
  // Whether it was a regular file that had a name. If not, its rows could be any file's.
  is_named_file: Bool,
}

// Keep this for as long as the Original. While the file is open, the system can't give its identity
// to a new one, which would then be refused as the original.
pub type Hold { file: io.File? }

pub fn Hold.of_nothing() -> Hold { Hold { file: none } }

pub fn Original.built_in() -> Original { Original { source: none } }

pub fn Original.open(path: Path) -> (Original, List<u8>, Hold) {
  {
    file = io.open(path)
    details = file_details.metadata_of(file)
    is_named_file = details.kind is :file and details.links > 0
    source = Source { path, stat: file.stat(), is_named_file }
    (Original { source }, file.read_all(), Hold { file })
  } catch e {
    fail failure(e)
  }
}

// Returns none if there's no such file.
pub fn read(name: Str) -> List<u8>? {
  io.read(system.any_path(name)) catch e {
    if e.reason is :missing { return none }
    fail failure(e)
  }
}

pub fn exists(name: Str) -> Bool {
  io.exists(system.any_path(name)) catch e { fail failure(e) }
}

pub fn is_same_file(first: Str, second: Str) -> Bool {
  io.is_same_file(system.any_path(first), system.any_path(second)) catch e { fail failure(e) }
}

// Writes another file, whole or not at all.
pub fn Original.save_other(self, name: Str, bytes: [u8], consent: Consent) {
  // Nothing is replaced until the system has said that the name leads neither to the file that was
  // read, wherever that is now, nor to one that has taken its place.
  claim before io.save(target, _, _) {
    if @source is some(source) {
      io.is_same_file(first: source.path, second: target) returned false
        and any io.stat(asked) returned found {
          asked == target and if found is some(other) { not other.is_same_file(source.stat) }
        }
    }
  }

  // Any file could be behind a pipe or a nameless copy, so then no contents are replaced unasked.
  claim before io.save(target, _, _) {
    if consent is :assumed and @source?.is_named_file != true {
      any io.stat(asked) returned found { asked == target and not has_contents(found) }
    }
  }

  // Nor is a file replaced that the user was to be asked about, and hasn't agreed to.
  claim if consent is :withheld or consent is :given(names) and not names.has(name) {
    io.save never called
  }

  claim never uses files except [files.read, io.save, io.save_new]

  // It only succeeds once these very bytes are saved.
  claim if succeeds {
    (any io.save(_, saved, _) returned _ { saved == bytes })
      or (any io.save_new(_, saved) returned _ { saved == bytes })
  }

  target = system.any_path(name)
  @check_target(name, target, consent)
  {
    if consent.covers(name) { io.save(target, bytes) } else { io.save_new(target, bytes) }
  } catch io.Error(e) {
    if e.reason is :exists { fail Exists { names: [name] } }
    fail failure(e)
  }
}

// Fails where `save_other` would refuse the name, but writes nothing.
pub fn Original.check_other(self, name: Str, consent: Consent) {
  @check_target(name, system.any_path(name), consent)
}

fn Original.check_target(self, name: Str, target: Path, consent: Consent) {
  {
    if @source is some(source) {
      was_read = io.stat(target) is some(found) and found.is_same_file(source.stat)
      if was_read or io.is_same_file(source.path, target) {
        fail Failure { message: "{name} is your original file, which is never changed" }
      }
    }

    if consent is :assumed and @source?.is_named_file != true and has_contents(io.stat(target)) {
      fail Failure {
        message: "{name} isn't empty, and the rows didn't come from a regular file, so there's no "
          + "telling whether it's your original. Remove it or choose another name",
      }
    }
  } catch io.Error(e) {
    fail failure(e)
  }
}

fn has_contents(found: Stat?) -> Bool {
  found is some(stat) and stat.kind is :file and stat.size != 0
}

fn failure(error: io.Error) -> Failure { Failure { message: error.unquoted() } }
