// Where a search or a check gets its pages: from whichever commit is the latest at each read, or
// from one that was chosen with --at.
import ./header
import ./page { Page }
import ./snapshot { Choice, Snapshot }
import ./storage { Busy, Source }
import ./view { View }

pub type Viewpoint { pub readonly view: View = View(), pub readonly chosen: Snapshot? = none }

pub fn Viewpoint.new() -> Viewpoint { Viewpoint {} }

// From now on, it gives this commit's pages.
pub fn Viewpoint.stay_at(edit self, choice: Choice) uses Source {
  @chosen = Snapshot.open(edit @view, choice)
}

// The page as of the chosen commit. If none was chosen, this is `View.read_or_free`.
pub fn Viewpoint.read(edit self, number: page.Number) -> Page? uses Source {
  claim @chosen?.version == (old @chosen)?.version
  claim if succeeds and result is none {
    View.read(_, number) returned none or View.read(_, header.number) returned none
  }

  claim if fails Busy(_) { @chosen is not none }
  claim @view.trusted == old @view.trusted
  claim before View.consult_journal(asked, _, _) { asked.trusted == old @view.trusted }

  // It gives nothing that a later commit wrote, and loses no race.
  claim if succeeds and @chosen is some(opened) {
    result is some(found) and found.version <= opened.version
  }

  if edit @chosen is some(opened) {
    opened.image(edit @view, number)
  } else {
    @view.read_or_free(number)
  }
}

// The latest commit's version, whichever was chosen, or none if it lost a race.
pub fn Viewpoint.latest_version(edit self) -> page.Version? uses Source {
  @view.read(header.number)?.version
}
