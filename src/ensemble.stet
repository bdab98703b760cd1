// Finds the ensemble's members in the folders that were given.
import cli
import io

// A member that's yet to be run: its name in the report and the log, and where its hydrograph is.
pub data Inflow { name: Text, folder: Path, file_name: Text }

pub data NoMembers { folder: cli.File }

// It's neither hidden nor an editor's backup.
spec fn is_member(name: [u8]) -> Bool { name.first() != '.' and name.last() != '~' }

data Folder { given: cli.File, file_names: List<Text> }

fn Folder.read(given: cli.File) -> Folder {
  claim if succeeds {
    identical(result.given, given)
      and result.file_names.size > 0
      and any io.list_names(path) returned listed {
        identical(path, given.path())
          and result.file_names == listed.filter(name => is_member(name))
      }
  }

  claim if fails NoMembers(_) {
    any io.list_names(_) returned listed { not listed.any(name => is_member(name)) }
  }

  file_names = io.list_names(given.path())
    .filter(name => not name.starts_with(".") and not name.ends_with("~"))
  if file_names.is_empty() { fail NoMembers { folder: given } }
  Folder { given, file_names }
}

// Reads all of the folders, and fails at the first that can't be listed or has no members.
pub fn list(given: [cli.File]) -> List<Inflow> {
  claim before Folder.read(folder) {
    Folder.read never failed and identical(folder, given[Folder.read.calls.size])
  }

  claim fails == Folder.read failed _
  claim if succeeds {
    Folder.read.calls.size == given.size and any pool(folders) returned inflows {
      identical(result, inflows) and folders.size == given.size and every at, folder in folders {
        Folder.read.calls[at].result is some(read) and identical(folder, read)
      }
    }
  }

  pool(given.map(folder => Folder.read(folder)))
}

// Folders may have the same names in them, so with several, each name begins with its folder.
fn pool(folders: [Folder]) -> List<Inflow> {
  var inflows = List<Inflow>()
  for folder in folders {
    prefix = if folders.size > 1 { "{folder.given.text().trim_end_chars("/")}/" } else { "" }
    for file_name in folder.file_names {
      inflows.push(Inflow { name: prefix + file_name, folder: folder.given.path(), file_name })
    }
  }

  inflows
}
