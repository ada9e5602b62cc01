// Which commits the store keeps. This is part of the header, so it changes only with a commit.
import bytes { Bytes }
import ./archive
import ./header
import ./page
import ./ring { Ring }
import ./storage { Source, Unreadable }

pub type Limit = Int where 1 <= it <= 1_000_000

// `commits` counts the latest too. `ring` has the images that each commit after `oldest` replaced.
pub data Retention { limit: Limit, commits: Limit, oldest: page.Version, ring: Ring }
  where commits <= limit

pub Retention is Bytes

pub fn Retention.only(latest: page.Version) -> Retention {
  Retention { limit: 1, commits: 1, oldest: latest, ring: Ring {} }
}

// What's kept once a commit has replaced this many pages, or none if there are no slots for them.
// It takes its slots before it frees any, since one that's rolled back has to drop nothing.
pub fn Retention.after_commit(self, limit: Limit, images: Size) -> Retention? uses Source {
  require limit > 1
  claim if succeeds and result is some(next) {
    next.limit == limit and next.commits == min(@commits + 1, limit) and next.ring.holds(images)
  }

  // No commit comes back, and none is dropped while there's room for it.
  claim if succeeds and result is some(next) {
    if @commits < limit { next.oldest == @oldest } else { next.oldest > @oldest }
  }

  // A file that's lost is reported now, and not once there's a commit to drop.
  if @commits > 1 and @commits < limit { _ = @successor(@oldest, @ring.first) }

  var oldest = @oldest, first = @ring.first
  for _ in limit..=@commits { (oldest, first) = @successor(oldest, first) }
  slots = try (try @ring.extended(images)).starting_at(first)
  Retention { limit, commits: min(@commits + 1, limit), oldest, ring: slots }
}

// The commit after this version, and the position after its images, given that of its first.
fn Retention.successor(
  self,
  version: page.Version,
  position: ring.Position,
) -> (page.Version, ring.Position) {
  claim if succeeds { version < result.0 and position < result.1 <= @ring.end }

  if archive.label_at(@ring, position) is some(label)
      and label.page == header.number
      and label.from == version < label.until
      and 0 < label.images <= @ring.end - position {
    return (label.until, position + label.images)
  }

  fail Unreadable.spoiled(version)
}
