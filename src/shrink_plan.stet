// Works out the commit for `shrink`, which cuts the free pages off the end of the store. It moves
// no page, and rewrites only the free pages that linked to those it removes.
import ./commit { Commit }
import ./draft { Draft }
import ./header { Header }
import ./page
import ./storage { Damaged }

// Each free page and the one after it, in the order of the list.
type Links = Map<page.Number, page.Number?>

// The commit that removes every free page after the last one in use, or none if there's no such
// page. The store has to have been recovered.
pub fn prepare() -> Commit? {
  claim if succeeds and result is some(work) { work.is_ready() and work.removed_count() > 0 }

  // It removes and writes only free pages, so it can't touch a key or a value.
  claim if succeeds and result is some(work) {
    (every number in work.header.page_count..work.old_page_count { was_free(number) })
      and every number, written in work.pages { was_free(number) and written.kind == :free }
  }

  // The page that's last afterward is in use.
  claim if succeeds {
    last Draft.begin returned begun
      and was_in_use((result?.header.page_count else begun.work.old_page_count) - 1)
  }

  // The list afterward has just the free pages that weren't removed.
  claim if succeeds and result is some(work) {
    last read_free_list returned links
      and is_listed(links.keys().filter(number => number < work.header.page_count), links, work)
  }

  claim before read_free_list(listed) {
    last Draft.begin returned begun and listed.first_free == begun.work.header.first_free
  }

  var shrink = Draft.begin()
  fields = shrink.work.header
  page_count = end_of_use(fields.page_count)
  if page_count == fields.page_count { return none }

  links = read_free_list(fields)
  for number in page_count..fields.page_count {
    if not links.has(number) { fail Damaged { page: number, problem: :lost } }
  }

  shrink.cut_to(page_count)
  relist(edit shrink, links.keys().filter(number => number < page_count), links)
  limit = shrink.kept.limit
  shrink.finish_keeping(limit)
}

// Makes these the list of free pages. It writes only those whose link has to change.
fn relist(edit shrink: Draft, numbers: [page.Number], links: Links) {
  proved require shrink.work.pages.is_empty(), not links.has(header.number)
  proved require every number in numbers { links.has(number) }
  proved require every j in 0..numbers.size {
    every i in 0..j { numbers[i] != numbers[j] }
  }

  claim shrink.work.old_page_count == old shrink.work.old_page_count
  claim shrink.work.header.page_count == old shrink.work.header.page_count
  claim if succeeds { is_listed(numbers, links, shrink.work) }
  claim every changed, written in shrink.work.pages { links.has(changed) and written.kind == :free }

  for at, number in numbers {
    invariant every earlier in 0..at {
      next_free(numbers[earlier], links, shrink.work) == numbers.get(earlier + 1)
    }

    invariant every later in at..numbers.size { not shrink.work.pages.has(numbers[later]) }

    next = numbers.get(at + 1)
    if links[number] != next { shrink.write(number, :free, shrink.version(), next, []) }
  }

  shrink.start_free_list_at(numbers.first())
}

spec fn was_free(number: Int) -> Bool {
  any storage.read_settled(asked) returned found { asked == number and found.kind == :free }
}

spec fn was_in_use(number: Int) -> Bool {
  any storage.read_settled(asked) returned found { asked == number and found.kind != :free }
}

spec fn next_free(number: page.Number, links: Links, work: Commit) -> page.Number? {
  if work.pages.get(number) is some(written) { written.next } else { links.get(number) else none }
}

spec fn is_listed(numbers: [page.Number], links: Links, work: Commit) -> Bool {
  work.header.first_free == numbers.first()
    and every at in 0..numbers.size { next_free(numbers[at], links, work) == numbers.get(at + 1) }
}

// How many pages there are up to the last one in use.
fn end_of_use(page_count: page.Number) -> page.Number {
  require page_count >= 2
  claim if succeeds {
    2 <= result <= page_count
      and was_in_use(result - 1)
      and every number in result..page_count { was_free(number) }
  }

  for last in reverse 1..page_count {
    if storage.read_settled(last).kind != :free { return last + 1 }
  }

  // Even the root looks free.
  fail Damaged { page: 1, problem: :malformed }
}

fn read_free_list(fields: Header) -> Links {
  // It has the whole list, as the pages give it.
  claim if succeeds {
    (if fields.first_free is some(first) { result.has(first) } else { true })
      and every number, next in result {
        was_linked(number, next) and if next is some(other) { result.has(other) } else { true }
      }
  }

  claim if succeeds { not result.has(header.number) }

  var links = Links(), following = fields.first_free
  while following is some(number) {
    invariant following == fields.first_free
      or fields.first_free is some(first) and links.has(first)
    invariant every listed, next in links {
      was_linked(listed, next) and (next == following or next is some(other) and links.has(other))
    }

    // No page is followed twice, and there are only so many page numbers.
    decreases (1 << 32) - links.size

    found = storage.read_settled(number)
    if found.kind != :free or number >= fields.page_count or links.has(number) {
      fail Damaged { page: number, problem: :misplaced }
    }

    links[number] = found.next
    following = found.next
  }

  links
}

spec fn was_linked(number: page.Number, next: page.Number?) -> Bool {
  any storage.read_settled(asked) returned found {
    asked == number and found.kind == :free and found.next == next
  }
}
