// The index as readers are sent it. Nothing here is given more than the published `Index`.
import json { Json }
import ./articles { PageNumber }
import ./headings { Kind }
import ./index { Index, Line }
import ./page_ranges { PageRange }

// `pages` is `ranges` as an index prints them.
pub data Locator is Json { issue: Int, title: Text, pages: Text, ranges: List<PageRange> }

pub data Entry is Json { id: Text, name: Text, qualifier: Text?, kind: Kind, issues: List<Locator> }

pub data EntryList is Json { entries: List<Entry>, next: Text? }

// Pages fold across an issue's articles, but never from one issue into the next.
fn locators(index: Index, heading: Str) -> List<Locator> {
  var pages_by_issue = Map<Int, List<PageNumber>>()
  for row in index.citations.all().under(heading) {
    pages_by_issue.get_or_insert(row.key().1, []).extend(row.value().pages)
  }

  pages_by_issue.map((issue, pages) => {
    title = index.issue_titles.get(issue) else panic("only a released issue is cited")
    ranges = page_ranges.fold(pages)
    Locator { issue, title, pages: page_ranges.text(ranges), ranges }
  })
}

fn entry(index: Index, id: Str, line: Line) -> Entry {
  Entry {
    id,
    name: line.name,
    qualifier: line.qualifier,
    kind: line.kind,
    issues: locators(index, id),
  }
}

pub fn find(index: Index, id: Str) -> Entry? { entry(index, id, try index.lines.get(id)) }

pub fn list(index: Index, cursor: Str, limit: Int) -> EntryList {
  page =
    index.lines.all_by(it => it.order).page(cursor, limit, (id, line) => entry(index, id, line))
  EntryList { entries: page.items, next: page.next }
}
