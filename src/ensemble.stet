// Finds the ensemble's members in the folders that were given.
import cli
import io

// A member that's yet to be run: its name in the report and the log, and where its hydrograph is.
pub data Inflow { name: Text, folder: Path, file_name: Text }

// `repeats` has each folder that had already been given, under any name, as it was written.
pub data Ensemble { inflows: List<Inflow>, repeats: List<Text> }

pub data NoMembers { folder: cli.File }

// It's neither hidden nor an editor's backup.
spec fn is_member(name: [u8]) -> Bool { name.first() != '.' and name.last() != '~' }

// It's the same however a folder is spelled, and through any links.
data Identity { device: Int, inode: Int }

data Folder { given: cli.File, identity: Identity, file_names: List<Text> }

fn Folder.read(given: cli.File) -> Folder {
  claim if succeeds {
    identical(result.given, given)
      and result.file_names.size > 0
      and any io.list_names(path) returned listed {
        identical(path, given.path())
          and result.file_names == listed.filter(name => is_member(name))
      }
  }

  claim if succeeds {
    any io.stat(path) returned some(stat) {
      identical(path, given.path())
        and result.identity == Identity { device: stat.device, inode: stat.inode }
    }
  }

  claim if fails NoMembers(_) {
    any io.list_names(_) returned listed { not listed.any(name => is_member(name)) }
  }

  file_names = io.list_names(given.path())
    .filter(name => not name.starts_with(".") and not name.ends_with("~"))
  if file_names.is_empty() { fail NoMembers { folder: given } }
  stat = io.stat(given.path()) else fail io.error(given.path(), :missing)
  Folder { given, identity: Identity { device: stat.device, inode: stat.inode }, file_names }
}

// Reads all of the folders, and fails at the first that can't be listed or has no members.
pub fn list(given: [cli.File]) -> Ensemble {
  claim before Folder.read(folder) {
    Folder.read never failed and identical(folder, given[Folder.read.calls.size])
  }

  claim fails == Folder.read failed _
  claim if succeeds {
    Folder.read.calls.size == given.size and any pool(folders) returned pooled {
      identical(result, pooled) and folders.size == given.size and every at, folder in folders {
        Folder.read.calls[at].result is some(read) and identical(folder, read)
      }
    }
  }

  pool(given.map(folder => Folder.read(folder)))
}

// A folder only counts where it's first given, or its members would weigh double.
fn pool(folders: [Folder]) -> Ensemble {
  var inflows = List<Inflow>(), repeats = List<Text>(), seen = Set<Identity>()
  for folder in folders {
    if seen.has(folder.identity) {
      repeats.push(folder.given.text())
      continue
    }

    seen.add(folder.identity)

    // Folders may have the same names in them, so with several, each name begins with its folder.
    prefix = if folders.size > 1 { "{folder.given.text().trim_end_chars("/")}/" } else { "" }
    for file_name in folder.file_names {
      inflows.push(Inflow { name: prefix + file_name, folder: folder.given.path(), file_name })
    }
  }

  Ensemble { inflows, repeats }
}
