// Notices if anything that the runs read has changed during a forecast. A table and a folder are
// checked in the same way: `read` notes what it holds, and `change` reads it again and compares.
import ./delivery { Delivery }
import ./ensemble { Folder }
import ./tables { Table }

// What the tables and the members' folders held at one time.
pub type Inputs { storage: Table, outflow: Table, deliveries: List<Delivery> }

pub fn Inputs.read(storage: Path, outflow: Path, folders: [Folder]) -> Inputs {
  // Each is read once, and what was read is kept.
  claim before Table.read(path) {
    identical(path, if Table.read called { outflow } else { storage })
  }

  claim before delivery.read_all(given) { identical(given, folders) }
  claim Table.read.calls.size <= 2 and delivery.read_all.calls.size <= 1
  claim if succeeds {
    Table.read.calls is [first, second]
      and identical(first.result, some(result.storage))
      and identical(second.result, some(result.outflow))
      and any delivery.read_all(_) returned read { identical(read, result.deliveries) }
  }

  Inputs {
    storage: Table.read(storage),
    outflow: Table.read(outflow),
    deliveries: delivery.read_all(folders),
  }
}

// Reads them again. Says what's wrong with each table, and then with the first folder that differs.
pub fn Inputs.changes(self) -> List<LogLine> {
  // Each is compared once, and there's nothing to say exactly when none has changed.
  claim before Table.change(compared) {
    identical(compared, if Table.change called { @outflow } else { @storage })
  }

  claim before delivery.first_change(deliveries) { identical(deliveries, @deliveries) }
  claim Table.change.calls.size == 2 and delivery.first_change.calls.size == 1
  claim never uses Table.read except [Table.change]
  claim result.is_empty()
    == (not Table.change returned some(_) and delivery.first_change returned none)

  changes = [@storage.change(), @outflow.change(), delivery.first_change(@deliveries)]
  changes.filter_map(change => change)
}
