// The published index. It holds its own copy of what readers may see, so a reader's request never
// has to look at an article or at the team's list of headings.
import server/store
import ./alphabet { Alphabet }
import ./articles { PageNumber }
import ./headings { Heading, Kind }
import ./words

// What one published article has about one heading. `phrases` has every name that the article
// called it by, since an edit may make any of them a "see" name.
pub data Citation { pages: List<PageNumber> = [], phrases: List<Text> = [] }
pub Citation is store.Row { phrases as "see_from" }

pub fn Citation.add(edit self, pages: [PageNumber], phrase: Text) {
  claim every page: PageNumber {
    @pages.has(page) == ((old @pages).has(page) or pages.has(page))
  }

  claim every other: Text {
    @phrases.has(other) == ((old @phrases).has(other) or other == phrase)
  }

  for page in pages { @pages.push_unique(page) }
  @phrases.push_unique(phrase)
}

// Whether its pages may go if the heading loses this name. Citations were once saved with only
// their "see" names, so one that has no names could depend on any.
pub fn Citation.depends_on(self, phrase: Text) -> Bool {
  @phrases.is_empty() or @phrases.has(phrase)
}

pub type CitationKey = (Text, Int, Text)  // the heading, the issue and the article
data CitationIndexes { article: store.Index<Text>, phrase: store.Index<LineKey> }

CitationIndexes is store.Indexes<CitationKey, Citation> {
  fn add_keys(edit self, key: CitationKey, citation: Citation) {
    claim every id: Text {
      @article.has(id) == ((old self).article.has(id) or id == key.2)
    }

    claim every line: LineKey {
      @phrase.has(line)
        == ((old self).phrase.has(line) or (line.0 == key.0 and citation.phrases.has(line.1)))
    }

    (heading, _, article) = key
    @article.add(article)
    for phrase in citation.phrases { @phrase.add((heading, phrase)) }
  }
}

// A heading and `own_line`, or for a "see" line, the heading and the phrase that leads to it.
pub type LineKey = (Text, Text)
pub const own_line = ""

// A line of the index. `see_also` may name headings that have no line, which readers mustn't be
// sent.
pub data Line {
  name: Text,
  qualifier: Text?,
  kind: Kind,
  see_also: List<Text>,
  sort_key: Text,
  search_words: List<Text>,
}

// A line is found only by what it shows. A heading's other forms might give a draft away.
fn search_words(alphabet: Alphabet, shown: Str) -> List<Text> {
  words.split(shown).map(word => alphabet.without_variants(word.text))
}

// Whether its key is this alphabet's for its name, and on a heading's own line, for its qualifier.
spec fn Line.is_sorted_by(self, alphabet: Alphabet, key: LineKey) -> Bool {
  if alphabet.divide(@name) returns name {
    if key.1 == own_line {
      if alphabet.divide(@qualifier else "") returns then {
        alphabet.is_key_for(@sort_key.bytes, name, then)
      }
    } else {
      any then: List<List<Text>> { alphabet.is_key_for(@sort_key.bytes, name, then) }
    }
  }
}

fn Line.for_heading(heading: Heading, alphabet: Alphabet) -> Line {
  claim result.name == heading.name and result.qualifier == heading.qualifier
  claim alphabet.is_key_for(
    result.sort_key.bytes,
    alphabet.divide(heading.name),
    alphabet.divide(heading.qualifier else ""),
  )

  Heading { name, qualifier, kind, see_also, .. } = heading
  Line {
    name,
    qualifier,
    kind,
    see_also,
    sort_key: alphabet.line_key(name, qualifier else ""),
    search_words: search_words(alphabet, with_qualifier(heading)),
  }
}

fn with_qualifier(heading: Heading) -> Text { "{heading.name} {heading.qualifier else ""}" }

fn Line.for_other_name(name: Str, heading: Heading, alphabet: Alphabet) -> Line {
  claim result.name == name
  claim alphabet.is_key_for(
    result.sort_key.bytes,
    alphabet.divide(name),
    alphabet.divide(with_qualifier(heading)),
  )

  Line {
    name,
    qualifier: none,
    kind: heading.kind,
    see_also: [],
    sort_key: alphabet.line_key(name, with_qualifier(heading)),
    search_words: search_words(alphabet, name),
  }
}

pub data LineIndexes { order: store.Index<Text> }

LineIndexes is store.Indexes<LineKey, Line> {
  fn add_keys(edit self, _key: LineKey, line: Line) { @order.add(line.sort_key) }
}

type Citations = store.Table<CitationKey, Citation, store.InMemory, CitationIndexes>

pub type Index {
  pub readonly citations: Citations = store.Table(),
  pub readonly lines: store.Table<LineKey, Line, store.InMemory, LineIndexes> = store.Table(),

  // The title of each released issue, as it was at its latest release.
  pub readonly issue_titles: store.Table<Int, Text> = store.Table(),

  // The title of each published article, unless its issue was last released before these were kept.
  // A copy in each citation could make a release too large to save.
  pub readonly article_titles: store.Table<Text, Text> = store.Table(),
}

pub Index is store.Tables

pub fn Index.new() -> Index { Index {} }

pub fn Index.set_issue_title(edit self, number: Int, title: Str) {
  @issue_titles.put(number, title)
}

pub fn Index.set_article_title(edit self, article: Str, title: Str) {
  @article_titles.put(article, title)
}

pub fn Index.remove_article_title(edit self, article: Str) { @article_titles.remove(article) }

// Replaces an article's citations. Returns the headings whose lines then need `relist`.
pub fn Index.cite(
  edit self,
  issue: Int,
  article: Str,
  citations: Map<Text, Citation>,
) -> List<Text> {
  claim identical(@lines, old @lines) and identical(@issue_titles, old @issue_titles)
  claim identical(@article_titles, old @article_titles)
  claim every key: CitationKey {
    @citations.row(key)
      == if key.2 == article and (key.1 == issue or not citations.has(key.0)) {
        citations.get(key.0)
      } else {
        (old @citations).row(key)
      }
  }

  claim every key: CitationKey {
    result.has(key.0) or @citations.row(key) == (old @citations).row(key)
  }

  var changed = List<Text>()
  cited = @citations.all_with_key(it => it.article, article).keys()
  for at, key in cited {
    invariant every other: CitationKey {
      @citations.row(other)
        == if cited[..at].has(other) and not citations.has(other.0) {
          none
        } else {
          (old @citations).row(other)
        }
    }

    if not citations.has(key.0) {
      @citations.remove(key)
      changed.push(key.0)
    }
  }

  for heading, citation in citations {
    invariant every key: CitationKey {
      @citations.row(key)
        == if key.2 == article
            and not _rest.has(key.0)
            and (key.1 == issue or not citations.has(key.0)) {
              citations.get(key.0)
            } else {
              (old @citations).row(key)
            }
    }

    if @citations.get((heading, issue, article)) != some(citation) {
      @citations.put((heading, issue, article), citation)
      changed.push(heading)
    }
  }

  changed
}

pub spec fn Index.has_support(self, line: LineKey) -> Bool {
  any key: CitationKey {
    key.0 == line.0
      and @citations.row(key) is some(citation)
      and (line.1 == own_line or citation.phrases.has(line.1))
  }
}

pub spec fn Index.has_line(self, line: LineKey) -> Bool { @lines.row(line) is not none }

pub spec fn Index.is_sorted_by(self, alphabet: Alphabet, key: LineKey) -> Bool {
  if @lines.row(key) is some(line) { line.is_sorted_by(alphabet, key) }
}

// A line needs a citation, and a heading that's cited has its own line.
pub spec fn Index.is_right_about(self, line: LineKey) -> Bool {
  if @has_line(line) { @has_support(line) } else { line.1 != own_line or not @has_support(line) }
}

// Whether a published article supports this line. Another name needs an article that used it, since
// an editor may have added that name for a draft.
pub fn Index.supports(self, key: LineKey) -> Bool {
  claim result == @has_support(key)

  (heading, phrase) = key
  if phrase == own_line { return @citations.count_under(heading) > 0 }
  @citations.count_by(it => it.phrase, key) > 0
}

// Makes a heading's lines agree with the heading, the alphabet and its citations.
pub fn Index.relist(edit self, id: Str, heading: Heading, alphabet: Alphabet) {
  claim identical(@citations, old @citations) and identical(@issue_titles, old @issue_titles)
  claim identical(@article_titles, old @article_titles)
  claim every line: LineKey {
    if line.0 == id { @is_right_about(line) } else { @lines.row(line) == (old @lines).row(line) }
  }

  claim every name in heading.see_from {
    if @has_support((id, words.phrase(name))) { @has_line((id, words.phrase(name))) }
  }

  claim every key: LineKey {
    if key.0 == id { @is_sorted_by(alphabet, key) }
  }

  wanted = @lines_for(id, heading, alphabet)
  @replace_lines(id, wanted)
}

fn Index.lines_for(self, id: Str, heading: Heading, alphabet: Alphabet) -> Map<LineKey, Line> {
  claim every key, _ in result { key.0 == id and @has_support(key) }
  claim every key, line in result { line.is_sorted_by(alphabet, key) }
  claim if @has_support((id, own_line)) { result.has((id, own_line)) }
  claim every name in heading.see_from {
    if @has_support((id, words.phrase(name))) { result.has((id, words.phrase(name))) }
  }

  var wanted = Map<LineKey, Line>()
  if @supports((id, own_line)) { wanted[(id, own_line)] = Line.for_heading(heading, alphabet) }
  for at, name in heading.see_from {
    invariant if @has_support((id, own_line)) { wanted.has((id, own_line)) }
    invariant every done in heading.see_from[..at] {
      if @has_support((id, words.phrase(done))) { wanted.has((id, words.phrase(done))) }
    }

    key: LineKey = (id, words.phrase(name))
    if not wanted.has(key) and @supports(key) {
      wanted[key] = Line.for_other_name(name, heading, alphabet)
    }
  }

  wanted
}

fn Index.replace_lines(edit self, id: Str, wanted: Map<LineKey, Line>) {
  proved require every key, _ in wanted { key.0 == id }
  claim identical(@citations, old @citations) and identical(@issue_titles, old @issue_titles)
  claim identical(@article_titles, old @article_titles)
  claim every key: LineKey {
    @lines.row(key) == if key.0 == id { wanted.get(key) } else { (old @lines).row(key) }
  }

  listed = @lines.all().under(id).keys()
  for at, key in listed {
    invariant every other: LineKey {
      @lines.row(other)
        == if listed[..at].has(other) and not wanted.has(other) {
          none
        } else {
          (old @lines).row(other)
        }
    }

    if not wanted.has(key) { @lines.remove(key) }
  }

  for key, line in wanted {
    invariant every other: LineKey {
      @lines.row(other)
        == if other.0 == id and not _rest.has(other) {
          wanted.get(other)
        } else {
          (old @lines).row(other)
        }
    }

    if @lines.get(key) != some(line) { @lines.put(key, line) }
  }
}

pub fn Index.remove_heading(edit self, id: Str) {
  claim identical(@issue_titles, old @issue_titles)
  claim identical(@article_titles, old @article_titles)
  claim every key: CitationKey {
    @citations.row(key) == if key.0 == id { none } else { (old @citations).row(key) }
  }

  claim every key: LineKey {
    @lines.row(key) == if key.0 == id { none } else { (old @lines).row(key) }
  }

  _ = @citations.remove_range(:under(id))
  _ = @lines.remove_range(:under(id))
}

pub fn Index.lists(self, heading: Str) -> Bool { @lines.has((heading, own_line)) }

pub fn Index.cites(self, article: Str) -> Bool {
  @citations.count_by(it => it.article, article) > 0
}

// Whether a citation of the heading in this issue depends on this name.
pub spec fn Index.is_using(self, heading: [u8], issue: Int, phrase: Text) -> Bool {
  any key: CitationKey {
    key.0.bytes == heading
      and key.1 == issue
      and @citations.row(key) is some(citation)
      and citation.depends_on(phrase)
  }
}

pub spec fn Index.can_spare(self, heading: [u8], phrase: Text) -> Bool {
  every issue: Int { not @is_using(heading, issue, phrase) }
}

// The issues that depend on this name of the heading, in order.
pub fn Index.issues_using(self, heading: Str, phrase: Text) -> List<Int> {
  claim every issue: Int { result.has(issue) == @is_using(heading.bytes, issue, phrase) }

  rows = @citations.all().under(heading).to_list()
  var issues = List<Int>()
  for at, (key, citation) in rows {
    invariant every issue: Int {
      issues.has(issue)
        == any done in 0..at { rows[done].0.1 == issue and rows[done].1.depends_on(phrase) }
    }

    if citation.depends_on(phrase) and issues.last() != some(key.1) { issues.push(key.1) }
  }

  issues
}

// Whether a change has left no line without a citation, and no cited heading without its line.
pub fn Index.lines_follow_citations(self, before: Index) -> Bool {
  @lines.all_changes(before.lines, ((heading, _), _, _) => @is_listed_rightly(heading))
    and @citations.all_changes(
      before.citations,
      ((heading, _, _), _, _) => @is_listed_rightly(heading),
    )
}

fn Index.is_listed_rightly(self, heading: Str) -> Bool {
  @lists(heading) == @supports((heading, own_line))
    and @lines.all().under(heading).all(row => @supports(row.key()))
}

pub fn Index.listed_headings(self) -> List<Text> {
  claim every id: Text {
    if @has_line((id, own_line)) { result.has(id) }
  }

  @lines.all().keys().filter(key => key.1 == own_line).map(key => key.0)
}
