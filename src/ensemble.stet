// Finds the ensemble's members in the folders that were given.
import cli
import io

// A member that's yet to be run: its name in the report and the log, and where its hydrograph is.
pub data Inflow { name: Text, folder: Path, file_name: Text }

// Where a member's hydrograph is. Its run and the check for changes both get the path from here, so
// the file that's checked is the one that's routed.
pub fn hydrograph_path(folder: Path, file_name: Str) -> Path { "{folder}/{file_name}" }

// The members come from `folders`. `repeats` has each folder that had already been given, under any
// name, as it was written.
pub data Ensemble { inflows: List<Inflow>, folders: List<Folder>, repeats: List<Text> }

pub data NoMembers { folder: cli.File }

// It's neither hidden nor an editor's backup.
spec fn is_member(name: [u8]) -> Bool { name.first() != '.' and name.last() != '~' }

// It's the same however a folder is spelled, and through any links.
data Identity { device: Int, inode: Int }

pub type Folder {
  pub readonly given: cli.File,
  identity: Identity,
  pub readonly file_names: List<Text>,
}

pub fn Folder.read(given: cli.File) -> Folder {
  claim if succeeds {
    identical(result.given, given)
      and result.file_names.size > 0
      and any io.list_names(path) returned listed {
        identical(path, given.path())
          and result.file_names == listed.filter(name => is_member(name))
      }
  }

  claim if succeeds {
    any io.stat(path) returned some(stat) {
      identical(path, given.path())
        and result.identity == Identity { device: stat.device, inode: stat.inode }
    }
  }

  claim if fails NoMembers(_) {
    any io.list_names(_) returned listed { not listed.any(name => is_member(name)) }
  }

  file_names = io.list_names(given.path())
    .filter(name => not name.starts_with(".") and not name.ends_with("~"))
  if file_names.is_empty() { fail NoMembers { folder: given } }
  stat = io.stat(given.path()) else fail io.error(given.path(), :missing)
  Folder { given, identity: Identity { device: stat.device, inode: stat.inode }, file_names }
}

// Reads all of the folders, and fails at the first that can't be listed or has no members.
pub fn list(given: [cli.File]) -> Ensemble {
  claim before Folder.read(folder) {
    Folder.read never failed and identical(folder, given[Folder.read.calls.size])
  }

  claim fails == Folder.read failed _
  claim if succeeds {
    Folder.read.calls.size == given.size and any pool(folders) returned pooled {
      identical(result, pooled) and folders.size == given.size and every at, folder in folders {
        Folder.read.calls[at].result is some(read) and identical(folder, read)
      }
    }
  }

  var folders = List<Folder>()
  for at, folder in given {
    invariant folders.size == at and Folder.read.calls.size == at
    invariant every done, kept in folders {
      Folder.read.calls[done].result is some(read) and identical(kept, read)
    }

    folders.push(Folder.read(folder))
  }

  pool(folders)
}

// It's the folder as it was written, less any slashes at its end, then a slash and the file's name.
spec fn is_full_name(name: [u8], written: [u8], file_name: [u8]) -> Bool {
  kept = name.size - file_name.size - 1
  0 <= kept <= written.size
    and name == written[..kept] + "/" + file_name
    and written[..kept].last() != '/'
    and every at in kept..written.size { written[at] == '/' }
}

spec fn is_inflow_of(inflow: Inflow, folder: Folder, file_name: [u8], is_alone: Bool) -> Bool {
  identical(inflow.folder, folder.given.path())
    and inflow.file_name == file_name
    and if is_alone {
      inflow.name == file_name
    } else {
      is_full_name(inflow.name, folder.given.text(), file_name)
    }
}

// They're the members of each folder in turn, but for a folder that's the same as an earlier one.
spec fn are_inflows_of(inflows: [Inflow], folders: [Folder], is_alone: Bool) -> Bool {
  last = folders.last() else return inflows.size == 0
  earlier = folders[..folders.size - 1]
  if earlier.any(folder => folder.identity == last.identity) {
    return are_inflows_of(inflows, earlier, is_alone)
  }

  first = inflows.size - last.file_names.size
  first >= 0
    and are_inflows_of(inflows[..first], earlier, is_alone)
    and every at, file_name in last.file_names {
      is_inflow_of(inflows[first + at], last, file_name, is_alone)
    }
}

spec fn without_repeats(folders: [Folder]) -> [Folder] {
  last = folders.last() else return []
  earlier = folders[..folders.size - 1]
  is_repeat = earlier.any(folder => folder.identity == last.identity)
  if is_repeat { without_repeats(earlier) } else { without_repeats(earlier) + [last] }
}

// A folder only counts where it's first given, or its members would weigh double.
fn pool(folders: [Folder]) -> Ensemble {
  claim are_inflows_of(result.inflows, folders, folders.size == 1)

  // The folders that it returns are those that aren't repeats, and they hold all of the members.
  claim identical(result.folders, without_repeats(folders))
  claim every inflow in result.inflows {
    any folder in result.folders {
      identical(inflow.folder, folder.given.path()) and folder.file_names.has(inflow.file_name)
    }
  }

  // The harm would be a smaller ensemble that nobody is told of.
  claim every folder in folders {
    result.repeats.has(folder.given.text()) or every file_name in folder.file_names {
      any inflow in result.inflows {
        identical(inflow.folder, folder.given.path()) and inflow.file_name == file_name
      }
    }
  }

  var inflows = List<Inflow>()
  var counted = List<Folder>()
  var repeats = List<Text>()
  var seen = Set<Identity>()
  for at, folder in folders {
    invariant every identity: Identity {
      seen.has(identity) == folders[..at].any(done => done.identity == identity)
    }

    if seen.has(folder.identity) {
      repeats.push(folder.given.text())
      continue
    }

    seen.add(folder.identity)
    counted.push(folder)
    inflows.append(folder.inflows(is_alone: folders.size == 1))
  }

  Ensemble { inflows, folders: counted, repeats }
}

// Folders may have the same names in them, so with several, each name begins with its folder.
fn Folder.inflows(self, is_alone: Bool) -> List<Inflow> {
  claim result.size == @file_names.size
    and every at, file_name in @file_names { is_inflow_of(result[at], self, file_name, is_alone) }

  prefix = if is_alone { "" } else { "{@given.text().trim_end_chars("/")}/" }
  @file_names.map(file_name => Inflow {
    name: prefix + file_name,
    folder: @given.path(),
    file_name,
  })
}
