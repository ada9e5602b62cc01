// Reads the store as of one commit, while a writer may be changing it.
import ./header
import ./page { Page }
import ./retention { Retention }
import ./storage { Source, Unreadable }
import ./view { View }

// A read of one page loses a race only if a transaction ends in the middle of it, and another has
// begun to overwrite that page. A steady writer doesn't do that many times in a row.
const patience = 1000

// Which commits are kept, and the latest one's version, as they were at one moment.
pub fn versions() -> (Retention, page.Version) uses Source {
  var view = View()
  latest = committed(edit view, header.number)
  (header.retention_of(latest), latest.version)
}

fn committed(edit view: View, number: page.Number) -> Page {
  for _ in 0..patience {
    if view.read(number) is some(found) { return found }
  }

  fail Unreadable.busy
}
