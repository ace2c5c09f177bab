// The published index. It holds its own copy of all that readers may see, and nothing else, so a
// reader's request never has to look at a draft or at the team's list of headings.
import server/store
import ./alphabet { Alphabet }
import ./articles { PageNumber }
import ./headings { Heading, Kind }

// What one published article has about one heading.
pub data Citation { pages: List<PageNumber> = [] }

data CitationIndexes { article: store.Index<Text> }

CitationIndexes is store.Indexes<(Text, Int, Text), Citation> {
  fn add_keys(edit self, key: (Text, Int, Text), _citation: Citation) { @article.add(key.2) }
}

// A line of the index, as it would be printed.
pub data Line { name: Text, qualifier: Text?, kind: Kind, sort_key: Text }

fn Line.new(name: Str, qualifier: Text?, heading: Heading, alphabet: Alphabet) -> Line {
  // The control characters are less than any in a key, so each part only breaks a tie.
  sort_key = "{alphabet.sort_key(name)}\u{1}{alphabet.sort_key(qualifier else "")}\u{1}{name}"
  Line { name, qualifier, kind: heading.kind, sort_key }
}

pub data LineIndexes { order: store.Index<Text> }

LineIndexes is store.Indexes<Text, Line> {
  fn add_keys(edit self, _key: Text, line: Line) { @order.add(line.sort_key) }
}

pub type Index {
  // By heading, issue and article.
  pub readonly citations: store.Table<(
    Text,
    Int,
    Text,
  ), Citation, store.InMemory, CitationIndexes> = store.Table(),

  // By heading.
  pub readonly lines: store.Table<Text, Line, store.InMemory, LineIndexes> = store.Table(),

  // The title of each released issue, as it was at its latest release.
  pub readonly issue_titles: store.Table<Int, Text> = store.Table(),
}

pub Index is store.Tables

pub fn Index.new() -> Index { Index {} }

pub fn Index.add_issue(edit self, number: Int, title: Str) { @issue_titles.put(number, title) }

// Replaces an article's citations. Returns the headings whose lines then need `relist`.
pub fn Index.cite(
  edit self,
  issue: Int,
  article: Str,
  citations: Map<Text, Citation>,
) -> List<Text> {
  var changed = List<Text>()
  for key in @citations.all_with_key(it => it.article, article).keys() {
    if not citations.has(key.0) {
      @citations.remove(key)
      changed.push(key.0)
    }
  }

  for heading, citation in citations {
    if @citations.get((heading, issue, article)) != some(citation) {
      @citations.put((heading, issue, article), citation)
      changed.push(heading)
    }
  }

  changed
}

// Makes a heading's line agree with the heading, the alphabet and its citations.
pub fn Index.relist(edit self, id: Str, heading: Heading, alphabet: Alphabet) {
  if @citations.count_under(id) == 0 { return @lines.remove(id) }
  line = Line(heading.name, heading.qualifier, heading, alphabet)
  if @lines.get(id) != some(line) { @lines.put(id, line) }
}

pub fn Index.remove_heading(edit self, id: Str) {
  _ = @citations.remove_range(:under(id))
  @lines.remove(id)
}

pub fn Index.listed_headings(self) -> List<Text> { @lines.all().keys() }
