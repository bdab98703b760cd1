// Finds the ensemble's members in the folder that was given.
import cli
import io

// A member that's yet to be run: its name in the report and the log, and where its hydrograph is.
pub data Inflow { name: Text, folder: Path, file_name: Text }

pub data NoMembers { folder: cli.File }

// It's neither hidden nor an editor's backup.
pub spec fn is_member(name: [u8]) -> Bool { name.first() != '.' and name.last() != '~' }

pub data Folder { given: cli.File, file_names: List<Text> }

pub fn Folder.read(given: cli.File) -> Folder {
  claim if succeeds {
    identical(result.given, given)
      and result.file_names.size > 0
      and any io.list_names(path) returned listed {
        identical(path, given.path())
          and result.file_names == listed.filter(name => is_member(name))
      }
  }

  claim if fails NoMembers(_) {
    any io.list_names(_) returned listed { not listed.any(name => is_member(name)) }
  }

  file_names = io.list_names(given.path())
    .filter(name => not name.starts_with(".") and not name.ends_with("~"))
  if file_names.is_empty() { fail NoMembers { folder: given } }
  Folder { given, file_names }
}

pub fn Folder.inflows(self) -> List<Inflow> {
  @file_names.map(file_name => Inflow { name: file_name, folder: @given.path(), file_name })
}
