// How a row quotes its copy, and how that copy is found again when a writer presses the row.
import calls { Seen }
import ../share/body { Span }
import ../share/catalog { Catalog }
import ../share/finder { Finder, Found }
import ../share/texts { Context }
import ./quoting
import ./state { Page }
import ./survey { Row }

// A copy as a writer saw it when they decided. `value` is what a reference would show in its place.
pub data Sighting {
  page_id: Text,
  fact_id: Text,
  line: Int,
  start: Int,
  heading: Context?,
  before: Context,
  text: Text,
  after: Context,
  value: Text,
  is_coincidence: Bool,

  // The page's, if another of its lines has the same words, since an edit could swap the two.
  // Otherwise it's none, so that writers can repair one page together.
  revision: Int?,
}

// `rivals` names any other facts that the same words could be.
pub data ListedCopy {
  key id: Text,
  sighting: Sighting,
  page_title: Text,
  fact_name: Text,
  is_outdated: Bool,
  rivals: List<Text>,
}

pub fn listed(row: Row, page: Page, facts: Catalog) -> ListedCopy {
  claim result.sighting.page_id == row.page_id and result.sighting.points_to(row.found)

  Row { page_id, found, rivals, .. } = row
  ListedCopy {
    id: "{page_id} {found.line} {found.in_line.start} {found.fact_id}",
    sighting: sighting_of(page_id, page, found, facts),
    page_title: body.title(page.lines, facts),
    fact_name: facts.fact(found.fact_id).name,
    is_outdated: found.is_outdated,
    rivals,
  }
}

fn sighting_of(page_id: Str, page: Page, found: Found, facts: Catalog) -> Sighting {
  claim result.page_id == page_id and result.points_to(found)

  chars = page.lines[found.line].text(facts).char_list()
  Span { start, end } = found.in_line
  before = Span { start: start - quoting.size_of_ending(chars[..start]), end: start }
  after = Span { start: end, end: end + quoting.size_of_opening(chars[end..]) }
  quoted = Span { start: before.start, end: after.end }.text_in(chars)
  has_twin = page.lines.count(line => line.text(facts).contains(quoted)) > 1
  Sighting {
    page_id,
    fact_id: found.fact_id,
    line: found.line,
    start,
    heading: heading_over(found, page, facts),
    before: (if before.start > 0 { "…" } else { "" }) + before.text_in(chars),
    text: found.text,
    after: after.text_in(chars) + (if after.end < chars.size { "…" } else { "" }),
    value: facts.fact(found.fact_id).value,
    is_coincidence: found.is_coincidence,
    revision: if has_twin { page.revision } else { none },
  }
}

fn heading_over(found: Found, page: Page, facts: Catalog) -> Context? {
  whole = (try page.lines[..found.line].last_where(it => it.style == :heading)).text(facts)
  start = quoting.opening(whole)
  Context(start + (if start.size < whole.size { "…" } else { "" }))
}

// A sighting comes from the browser, so it only picks among the copies that the finder has found.
pub fn find_again(seen: Seen<Sighting>, page: Page, facts: Catalog) -> Found {
  claim if succeeds {
    seen.value.is_of(result, page, facts) and facts.facts.has(result.fact_id)
  }

  Sighting { page_id, fact_id, line, start, .. } = seen.value
  findings = Finder(facts).search(page.lines)
    else fail calls.invalid("That page is now too dense to search.")
  found = findings.copies.first_where(it => {
    it.line == line and it.in_line.start == start and it.fact_id == fact_id
  })
    else fail calls.invalid(
      "That copy has just been repaired, or its page or fact has been edited."
    )

  seen.check_unchanged(sighting_of(page_id, page, found, facts))
  found
}

// ## What the claims mean

pub spec fn Sighting.is_of(self, found: Found, page: Page, facts: Catalog) -> Bool {
  @points_to(found) and page.lines.get(found.line) is some(line) and found.is_copy_in(line, facts)
}

pub spec fn Sighting.points_to(self, found: Found) -> Bool {
  @fact_id == found.fact_id
    and @line == found.line
    and @start == found.in_line.start
    and @text == found.text
    and @is_coincidence == found.is_coincidence
}
