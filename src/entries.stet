// The index as readers are sent it. Nothing here is given more than the published `Index`.
import json { Json }
import ./articles { PageNumber }
import ./headings { Kind }
import ./index { Citation, CitationKey, Index, Line, LineKey, own_line }
import ./page_ranges { PageRange }
import ./search { Search }

// In both of these, `pages` is `ranges` as an index prints them. A list of entries has no
// `articles`.
pub data CitedArticle { title: Text, pages: Text, ranges: List<PageRange> }

pub data Locator is Json {
  issue: Int,
  title: Text,
  pages: Text,
  ranges: List<PageRange>,
  articles: List<CitedArticle>? = none,
}

pub data Reference { id: Text, name: Text, qualifier: Text? }

pub data HeadingEntry {
  id: Text,
  name: Text,
  qualifier: Text?,
  kind: Kind,
  issues: List<Locator>,
  see_also: List<Reference>,
}

pub data SeeEntry { name: Text, kind: Kind, see: Reference }

pub type Entry = heading(HeadingEntry) | see(SeeEntry)
pub Entry is Json { tag = :member("type") }

pub data EntryList is Json { entries: List<Entry>, next: Text? }

// Whether some article cites the heading on this page of this issue.
spec fn is_cited(index: Index, heading: [u8], issue: Int, page: PageNumber) -> Bool {
  any key: CitationKey {
    key.0.bytes == heading
      and key.1 == issue
      and index.citations.row(key) is some(citation)
      and citation.pages.has(page)
  }
}

spec fn Locator.has(self, issue: Int, page: PageNumber) -> Bool {
  @issue == issue and any range in @ranges { range.first <= page <= range.last }
}

// Whether these have every page on which the heading is cited, and no other.
spec fn are_pages_of(index: Index, heading: [u8], all: [Locator]) -> Bool {
  every issue: Int {
    every page: PageNumber {
      is_cited(index, heading, issue, page) == any it in all { it.has(issue, page) }
    }
  }
}

spec fn CitedArticle.has(self, page: PageNumber) -> Bool {
  any range in @ranges { range.first <= page <= range.last }
}

// Whether it has this citation's title and every one of its pages, and no other page.
spec fn CitedArticle.shows(self, index: Index, key: CitationKey) -> Bool {
  index.article_titles.row(key.2) == some(@title)
    and index.citations.row(key) is some(citation)
    and every page: PageNumber { @has(page) == citation.pages.has(page) }
}

spec fn is_citation_in(index: Index, heading: [u8], issue: Int, key: CitationKey) -> Bool {
  key.0.bytes == heading and key.1 == issue and index.citations.row(key) is not none
}

spec fn lacks_title(index: Index, heading: [u8], issue: Int) -> Bool {
  any key: CitationKey {
    is_citation_in(index, heading, issue, key) and index.article_titles.row(key.2) is none
  }
}

// Whether these show every citation of the heading in this issue, and nothing else. If the index
// lacks one of their titles, there have to be none.
spec fn are_articles_of(index: Index, heading: [u8], issue: Int, all: [CitedArticle]) -> Bool {
  if lacks_title(index, heading, issue) { return all.is_empty() }
  (every it in all {
    any key: CitationKey {
      is_citation_in(index, heading, issue, key) and it.shows(index, key)
    }
  })
    and every key: CitationKey {
      if is_citation_in(index, heading, issue, key) {
        any it in all { it.shows(index, key) }
      }
    }
}

// Whether an entry has the right pages, and names only headings that are listed.
spec fn is_right(index: Index, entry: Entry) -> Bool {
  match entry {
    :heading(heading) => index.has_line((heading.id, own_line))
      and are_pages_of(index, heading.id.bytes, heading.issues)
      and every other in heading.see_also { index.has_line((other.id, own_line)) }
    :see(line) => index.has_line((line.see.id, own_line))
  }
}

fn pages_by_issue(index: Index, heading: Str) -> Map<Int, List<PageNumber>> {
  claim every issue: Int {
    every page: PageNumber {
      is_cited(index, heading.bytes, issue, page)
        == (result.get(issue) is some(pages) and pages.has(page))
    }
  }

  rows = index.citations.all().under(heading).to_list()
  var gathered = Map<Int, List<PageNumber>>()
  for at, (key, citation) in rows {
    invariant every issue: Int {
      every page: PageNumber {
        (gathered.get(issue) is some(pages) and pages.has(page))
          == any done in 0..at { rows[done].0.1 == issue and rows[done].1.pages.has(page) }
      }
    }

    gathered.get_or_insert(key.1, []).extend(citation.pages)
  }

  gathered
}

fn locator(index: Index, issue: Int, pages: [PageNumber]) -> Locator {
  claim result.issue == issue
  claim every page: PageNumber { result.has(issue, page) == pages.has(page) }

  title = index.issue_titles.get(issue) else panic("only a released issue is cited")
  ranges = page_ranges.fold(pages)
  Locator { issue, title, pages: page_ranges.text(ranges), ranges }
}

// Pages fold across an issue's articles, but never from one issue into the next.
fn locators(index: Index, heading: Str) -> List<Locator> {
  claim are_pages_of(index, heading.bytes, result)
  claim every it in result {
    every page: PageNumber {
      it.has(it.issue, page) == is_cited(index, heading.bytes, it.issue, page)
    }
  }

  pages_by_issue(index, heading).map((issue, pages) => locator(index, issue, pages))
}

fn cited_article(index: Index, id: Str, citation: Citation) -> CitedArticle? {
  claim result?.title == index.article_titles.row(id)
  claim if result is some(it) {
    every page: PageNumber { it.has(page) == citation.pages.has(page) }
  }

  title = try index.article_titles.get(id)
  ranges = page_ranges.fold(citation.pages)
  CitedArticle { title, pages: page_ranges.text(ranges), ranges }
}

// It's empty if the issue was last released before the index kept titles.
fn cited_articles(index: Index, heading: Str, issue: Int) -> List<CitedArticle> {
  claim are_articles_of(index, heading.bytes, issue, result)
  claim result.is_empty() or result.size == index.citations.count_under((heading, issue))

  rows = index.citations.all().under((heading, issue)).to_list()
  var found = List<CitedArticle>()
  for at, (key, citation) in rows {
    invariant found.size == at and every done in 0..at { found[done].shows(index, rows[done].0) }

    found.push(cited_article(index, key.2, citation) else return [])
  }

  // Citations are in the order of their articles' ids, which is the issue's, and a tie keeps that.
  found.sort_by(it => it.ranges[0].first)
  found
}

// Every reference is made here, in the index's order. Headings that aren't listed are left out.
fn references(index: Index, ids: [Text]) -> List<Reference> {
  claim every reference in result {
    ids.has(reference.id) and index.has_line((reference.id, own_line))
  }

  claim every id in ids {
    if index.has_line((id, own_line)) {
      any reference in result { reference.id == id }
    }
  }

  listed = ids.filter_map(id => (id, try index.lines.get((id, own_line))))
  listed
    .sorted_by(((_, line)) => line.sort_key[..])
    .map(((id, line)) => { Reference { id, name: line.name, qualifier: line.qualifier } })
}

fn heading_entry(index: Index, id: Str, line: Line) -> HeadingEntry {
  HeadingEntry {
    id,
    name: line.name,
    qualifier: line.qualifier,
    kind: line.kind,
    issues: locators(index, id),
    see_also: references(index, line.see_also),
  }
}

// Returns none if the search doesn't find this line.
fn entry(index: Index, search: Search, key: LineKey, line: Line) -> Entry? {
  claim if index.has_line(key) and result is some(found) { is_right(index, found) }

  if not search.finds(line) { return none }
  (id, phrase) = key
  if phrase == own_line { return :heading(heading_entry(index, id, line)) }
  [see] = references(index, [id]) else panic("the citation behind this line also lists its heading")
  :see(SeeEntry { name: line.name, kind: line.kind, see })
}

pub fn find(index: Index, id: Str) -> Entry? {
  claim (result is not none) == index.has_line((id, own_line))
  claim if result is some(found) {
    found is :heading(heading) and heading.id == id and is_right(index, found)
  }

  // Each issue has the articles that cite the heading, each with its own pages.
  claim if result is some(:heading(heading)) {
    every it in heading.issues {
      it.articles is some(all) and are_articles_of(index, id.bytes, it.issue, all)
    }
  }

  // If it shows any, their pages together are its own.
  claim if result is some(:heading(heading)) {
    every it in heading.issues {
      if it.articles is some(all) and not all.is_empty() {
        every page: PageNumber {
          it.has(it.issue, page) == any article in all { article.has(page) }
        }
      }
    }
  }

  var heading = heading_entry(index, id, try index.lines.get((id, own_line)))
  for edit it in heading.issues { it.articles = cited_articles(index, id, it.issue) }
  :heading(heading)
}

pub fn list(index: Index, search: Search, cursor: Str, limit: Int) -> EntryList {
  claim every found in result.entries { is_right(index, found) }

  lines = index.lines.all_by(it => it.order).with_prefix(search.key_prefix)
  page = lines.page<Entry>(cursor, limit, (key, line) => entry(index, search, key, line))
  EntryList { entries: page.items, next: page.next }
}
