// Notices if a folder's members have changed. Each run reads its hydrograph for itself, so a change
// would mix two deliveries in one forecast, or leave out the members that arrived late.
import io
import sha256 { Sha256 }
import ./ensemble { Folder, NoMembers }

// It stands for a hydrograph's bytes, which may be too many to keep.
type Digest = [u8; 32]

// What a folder held at one time. `digests` is in the order of the folder's names.
pub type Delivery { pub readonly folder: Folder, digests: List<Digest?> }

pub fn Delivery.read(folder: Folder) -> Delivery {
  // A member may be a link to anywhere, and the router follows it.
  digests = folder.file_names.map(name => {
    path: Path = "{folder.given.path()}/{name}"
    digest_of(path.any_links())
  })

  Delivery { folder, digests }
}

// Returns none if it isn't a readable plain file. That's for its run to report.
fn digest_of(path: Path) -> Digest? {
  var hash = Sha256.new()
  {
    if io.stat(path)?.kind is not :file { return none }
    io.open(path).read_with(chunk => hash.add(chunk))
  } catch e {
    // A file that's cut while it's being read mustn't pass for one that can't be read at all.
    if e.reason.is_transient() { fail e }
    return none
  }

  hash.digest()
}

// Reads the folder again. Returns none if it's as it was, and otherwise says what's wrong.
fn Delivery.change(self) -> LogLine? {
  changed: LogLine = "the folder {quoted_line(@folder.given.text())} changed during the forecast"
  now = Delivery.read(Folder.read(@folder.given)) catch e {
    return match e {
      NoMembers(_) => changed
      io.Error(cause) => "a folder can no longer be read: {cause}"
    }
  }

  if now.folder.file_names == @folder.file_names and now.digests == @digests {
    none
  } else {
    changed
  }
}

pub fn first_change(deliveries: [Delivery]) -> LogLine? {
  for delivery in deliveries {
    if delivery.change() is some(change) { return change }
  }

  none
}
