// Notices if a folder's members have changed. Each run reads its hydrograph for itself, so a change
// would mix two deliveries in one forecast, or leave out the members that arrived late.
import io
import sha256 { Sha256 }
import ./ensemble { Folder, NoMembers, hydrograph_path }

// It stands for a hydrograph's bytes, which may be too many to keep.
type Digest = [u8; 32]

// What a folder held at one time. `digests` is in the order of the folder's names.
pub type Delivery { pub readonly folder: Folder, digests: List<Digest?> }

pub fn Delivery.read(folder: Folder) -> Delivery {
  // Each member has the digest of its own file.
  claim before digest_of(path) {
    identical(path, path_to_read(folder, folder.file_names[digest_of.calls.size]))
  }

  claim if succeeds {
    identical(result.folder, folder)
      and result.digests.size == folder.file_names.size
      and digest_of.calls.size == folder.file_names.size
      and every at, digest in result.digests { digest_of.calls[at].result == some(digest) }
  }

  Delivery { folder, digests: folder.file_names.map(name => digest_of(path_to_read(folder, name))) }
}

// A member may be a link to anywhere, and the router follows it.
fn path_to_read(folder: Folder, name: Str) -> Path {
  hydrograph_path(folder.given.path(), name).any_links()
}

pub fn read_all(folders: [Folder]) -> List<Delivery> {
  claim before Delivery.read(folder) { identical(folder, folders[Delivery.read.calls.size]) }
  claim if succeeds {
    result.size == folders.size
      and Delivery.read.calls.size == folders.size
      and every at, delivery in result {
        Delivery.read.calls[at].result is some(read) and identical(delivery, read)
      }
  }

  folders.map(folder => Delivery.read(folder))
}

// Returns none if it isn't a readable plain file. That's for its run to report.
fn digest_of(path: Path) -> Digest? {
  var hash = Sha256.new()
  {
    if io.stat(path)?.kind is not :file { return none }
    io.open(path).read_with(chunk => hash.add(chunk))
  } catch e {
    // A file that's cut while it's being read mustn't pass for one that can't be read at all.
    if e.reason.is_transient() { fail e }
    return none
  }

  hash.digest()
}

// Reads the folder again. Returns none if it's as it was, and otherwise says what's wrong.
fn Delivery.change(self) -> LogLine? {
  claim Folder.read.calls.size == 1 and Delivery.read.calls.size <= 1
  claim before Folder.read(given) { identical(given, @folder.given) }
  claim before Delivery.read(folder) {
    last Folder.read returned listed and identical(listed, folder)
  }

  claim after Folder.read(_) returned _ { Delivery.read called }
  claim (result is none)
    == any Delivery.read(_) returned now {
      now.folder.file_names == @folder.file_names and now.digests == @digests
    }

  changed: LogLine = "the folder {quoted_line(@folder.given.text())} changed during the forecast"
  now = Delivery.read(Folder.read(@folder.given)) catch e {
    return match e {
      NoMembers(_) => changed
      io.Error(cause) => "a folder can no longer be read: {cause}"
    }
  }

  if now.folder.file_names == @folder.file_names and now.digests == @digests {
    none
  } else {
    changed
  }
}

pub fn first_change(deliveries: [Delivery]) -> LogLine? {
  // It goes through them in order, and only stops early at one that has changed.
  claim before Delivery.change(delivery) {
    not Delivery.change returned some(_)
      and identical(delivery, deliveries[Delivery.change.calls.size])
  }

  claim (result is none) == not Delivery.change returned some(_)
  claim if result is none { Delivery.change.calls.size == deliveries.size }

  for at, delivery in deliveries {
    invariant Delivery.change.calls.size == at

    if delivery.change() is some(change) { return change }
  }

  none
}
