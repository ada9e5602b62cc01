// When a reader calls a page damaged, and not just unsettled.
//
// A reader takes a *look* at a page that isn't settled by consulting the journal, and then reading
// the page again (view.stet). If the journal doesn't explain it and its bytes are the same, the
// page is a suspect. That isn't yet damage: its writer may have finished before the journal was
// read, and the next one may have torn it into the very same bytes. It's damage only on one of
// three grounds:
//
//   1. It's blank. No write leaves a page in use like that, wherever it's torn.
//   2. The journal stood still during the look, so no transaction began.
//   3. It stayed the same through many looks, and every transaction since the first has committed.
//      Each commit gives a page a new checksum, so only rollbacks could tear it alike so often.
//
// Otherwise the reader has lost a race. A page that a shrink has cut off is blank too, so a reader
// whose link may be stale asks the header before it reports one (`View.read_or_free`).
//
// The second ground relies on each transaction having a version of its own. README.md has the rare
// case in which one doesn't.
import ./header
import ./journal { Stamp }

// How many looks the third ground takes.
pub const looks = 10

// `first` is the journal's stamp before the first look, and `latest` its stamp before the next.
pub type Suspect { bytes: [u8], first: Stamp, latest: Stamp }

// Call this just before the first look.
pub fn Suspect.watch(bytes: [u8]) -> Suspect {
  stamp = journal.stamp()
  Suspect { bytes, first: stamp, latest: stamp }
}

// Call this after each look that leaves the page unexplained, counting them from 1.
pub fn Suspect.is_damaged(edit self, look: Int) -> Bool {
  is_blank(@bytes) or not @has_journal_moved() or (look == looks and @saw_only_commits())
}

fn is_blank(bytes: [u8]) -> Bool { bytes.all(byte => byte == 0) }

fn Suspect.has_journal_moved(edit self) -> Bool {
  claim if succeeds {
    last journal.stamp returned now and result == (now != old @latest) and @latest == now
  }

  earlier = replace(edit @latest, journal.stamp())
  @latest != earlier
}

fn Suspect.saw_only_commits(self) -> Bool {
  @first.version() is some(start)
    and @latest.version() is some(end)
    and header.latest() is some(found)
    and header.shows_no_rollback(found, start, end)
}
