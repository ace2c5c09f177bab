// The index as readers are sent it. Nothing here is given more than the published `Index`.
import json { Json }
import ./articles { PageNumber }
import ./headings { Kind }
import ./index { Index, Line, LineKey, own_line }
import ./page_ranges { PageRange }
import ./search { Search }

// `pages` is `ranges` as an index prints them.
pub data Locator is Json { issue: Int, title: Text, pages: Text, ranges: List<PageRange> }

pub data Reference { id: Text, name: Text, qualifier: Text? }

pub data HeadingEntry {
  id: Text,
  name: Text,
  qualifier: Text?,
  kind: Kind,
  issues: List<Locator>,
  see_also: List<Reference>,
}

pub data SeeEntry { name: Text, kind: Kind, see: Reference }

pub type Entry = heading(HeadingEntry) | see(SeeEntry)
pub Entry is Json { tag = :member("type") }

pub data EntryList is Json { entries: List<Entry>, next: Text? }

// Pages fold across an issue's articles, but never from one issue into the next.
fn locators(index: Index, heading: Str) -> List<Locator> {
  var pages_by_issue = Map<Int, List<PageNumber>>()
  for row in index.citations.all().under(heading) {
    pages_by_issue.get_or_insert(row.key().1, []).extend(row.value().pages)
  }

  pages_by_issue.map((issue, pages) => {
    title = index.issue_titles.get(issue) else panic("only a released issue is cited")
    ranges = page_ranges.fold(pages)
    Locator { issue, title, pages: page_ranges.text(ranges), ranges }
  })
}

// Every reference is made here, in the index's order. Headings that aren't listed are left out.
fn references(index: Index, ids: [Text]) -> List<Reference> {
  listed = ids.filter_map(id => (id, try index.lines.get((id, own_line))))
  listed
    .sorted_by(((_, line)) => line.sort_key[..])
    .map(((id, line)) => { Reference { id, name: line.name, qualifier: line.qualifier } })
}

fn heading_entry(index: Index, id: Str, line: Line) -> HeadingEntry {
  HeadingEntry {
    id,
    name: line.name,
    qualifier: line.qualifier,
    kind: line.kind,
    issues: locators(index, id),
    see_also: references(index, line.see_also),
  }
}

fn entry(index: Index, key: LineKey, line: Line) -> Entry {
  (id, phrase) = key
  if phrase == own_line { return :heading(heading_entry(index, id, line)) }
  [see] = references(index, [id]) else panic("the citation behind this line also lists its heading")
  :see(SeeEntry { name: line.name, kind: line.kind, see })
}

pub fn find(index: Index, id: Str) -> Entry? {
  :heading(heading_entry(index, id, try index.lines.get((id, own_line))))
}

pub fn list(index: Index, search: Search, cursor: Str, limit: Int) -> EntryList {
  lines = index.lines.all_by(it => it.order).with_prefix(search.key_prefix)
  page = lines.page<Entry>(cursor, limit, (key, line) => {
    if search.finds(line) { entry(index, key, line) } else { none }
  })

  EntryList { entries: page.items, next: page.next }
}
