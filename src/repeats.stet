// Refuses a sweep file that's given twice, or is a copy of another, since its sweeps would count
// twice. A file with no sweeps may repeat. A file may be replaced during the run, so one that's
// given twice can have sweeps at either reading, or at both.
import cli
import io
import ./options { BadInput }

// Two names are for one file if they share either of these. Replacing a file keeps its real path,
// and a hard link has the same inode.
type Identity = real_path(Text) | inode(device: Int, number: Int)

type Reading { name: Text, had_sweeps: Bool }

// A sweep file that's about to be read.
pub type Turn { name: Text, identities: List<Identity> }

pub type RepeatCheck {
  inodes: List<Identity?>,  // in the order of the command line
  readings: Map<Identity, Reading> = Map(),
  names_by_text: Map<List<u8>, Text> = Map(),  // of the files that had sweeps
}

// Make it before any file is read, since a replaced file's inode may go to another file.
pub fn RepeatCheck.new(files: [cli.File]) -> RepeatCheck {
  RepeatCheck { inodes: files.map(file => inode_of(file)) }
}

// If the file had sweeps before, it's refused unread. By now it may be empty or have a mistake, and
// a named pipe would wait for a second writer. `at` is its position among the sweep files.
pub fn RepeatCheck.before_reading(self, at: Int, file: cli.File) -> Turn {
  identities = [@inodes[at], real_path_of(file)].filter_map(identity => identity)
  for identity in identities {
    if @readings.get(identity) is some(earlier) and earlier.had_sweeps {
      fail given_twice(file.text(), earlier.name)
    }
  }

  Turn { name: file.text(), identities }
}

// Only its text can show that a file has sweeps now though it had none before, or that it's a copy.
pub fn RepeatCheck.after_reading(edit self, turn: Turn, take text: List<u8>, has_sweeps: Bool) {
  if has_sweeps {
    for identity in turn.identities {
      if @readings.get(identity) is some(earlier) { fail given_twice(turn.name, earlier.name) }
    }

    if @names_by_text.get(text) is some(original) { fail given_twice(turn.name, original) }
    @names_by_text[text] = turn.name
  }

  for identity in turn.identities {
    @readings[identity] = Reading { name: turn.name, had_sweeps: has_sweeps }
  }
}

// Whether a file with this text and some sweeps has been read.
pub spec fn RepeatCheck.has_counted(self, text: [u8]) -> Bool {
  any known, _ in @names_by_text { known == text }
}

// It's none for a file that can't be reached, which reading it then reports in its turn.
fn inode_of(file: cli.File) -> Identity? {
  stat = io.stat(file.path()) catch _ { return none }
  stat.map(found => Identity.inode(found.device, found.inode))
}

// It's none for such a file too, and for a pipe that has no path.
fn real_path_of(file: cli.File) -> Identity? {
  path = io.real_path(file.path()) catch _ { return none }
  :real_path(path)
}

fn given_twice(name: Str, earlier: Str) -> BadInput {
  BadInput { message: "{name}: already given as {earlier}, so its sweeps would count twice" }
}
