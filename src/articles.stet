// Articles, from draft to published or withdrawn. They're private to the team at every stage.
import error
import json { Json }
import server/store
import ./issues { Title }
import ./review { Review }

const max_article_bytes = 100_000
const max_issue_bytes = 500_000
const max_issue_articles = 200

pub type PageNumber = Int where 1 <= it <= 9_999
pub data Page is Json { number: PageNumber, text: Text }

// In reading order, which isn't always the order of their numbers.
pub type Pages = List<Page> where 1 <= it.size <= 100

pub type Status = draft | published | withdrawn
pub Status is Json

// `revision` goes up whenever the title or the pages change, so that a release that names it
// publishes what its editor saw. `retitlings` counts the revisions that changed only the title, and
// `bytes` is the size of the pages' text.
pub data Article {
  issue: Int,
  title: Title,
  author: Text,
  status: Status,
  revision: Int,
  bytes: Size,
  retitlings: Int = 0,
}

// This goes up only when the pages change. A new title moves no words.
pub fn Article.pages_revision(self) -> Int { @revision - @retitlings }

// A draft as an editor saw it.
pub data NamedDraft is Json { id: Text, revision: Int }

data ArticleIndexes { issue: store.Index<Int> }

ArticleIndexes is store.Indexes<Text, Article> {
  fn add_keys(edit self, _id: Text, article: Article) { @issue.add(article.issue) }
}

// Each table has a row for each article. They're apart so that a release doesn't rewrite the text.
pub type Articles {
  pub readonly rows: store.Table<Text, Article, store.InMemory, ArticleIndexes> = store.Table(),
  pub readonly texts: store.Table<Text, Pages> = store.Table(),
  pub readonly reviews: store.Table<Text, Review> = store.Table(),
}

pub Articles is store.Tables

pub fn Articles.new() -> Articles { Articles {} }

pub fn Articles.get(self, id: Str) -> Article { error.found(@rows.get(id)) }

pub fn Articles.pages(self, id: Str) -> Pages {
  @texts.get(id) else panic("every article has its text")
}

pub fn Articles.review(self, id: Str) -> Review {
  @reviews.get(id) else panic("every article has its review")
}

pub fn Articles.set_review(edit self, id: Str, review: Review) { @reviews.put(id, review) }

pub fn Articles.in_issue(self, issue: Int) -> List<(Text, Article)> {
  @rows.all_with_key(it => it.issue, issue).to_list()
}

// Whether a release of its issue indexes this article.
pub fn is_indexed(id: Text, article: Article, drafts: List<NamedDraft>?) -> Bool {
  match article.status {
    :draft => drafts is not some(named) or named.any(it => it.id == id)
    :published => true
    :withdrawn => false
  }
}

// The articles that a release of these drafts would index, or with no list a release of them all.
// They're in the issue's order.
pub fn Articles.to_index(self, issue: Int, drafts: List<NamedDraft>?) -> List<(Text, Article)> {
  @in_issue(issue).filter(((id, article)) => is_indexed(id, article, drafts))
}

// Says which of an issue's articles is at fault.
pub fn about_article(take failure: error.Error, id: Str) -> error.Error {
  error.with_field(failure, "articles.{id}")
}

fn checked_size(pages: Pages) -> Size {
  if Set.of(pages.map(page => page.number)).size < pages.size {
    fail error.with_field(error.bad_request("must have each page number only once"), "pages")
  }

  bytes = pages.sum(page => page.text.size)
  if bytes > max_article_bytes {
    fail error.with_field(
      error.bad_request("must have at most {max_article_bytes} bytes of text"),
      "pages",
    )
  }

  bytes
}

// An issue is released in one change, so it has to stay a size that one change can take.
fn Articles.check_room(self, issue: Int) {
  articles = @in_issue(issue)
  if articles.size > max_issue_articles
      or articles.sum(((_, article)) => article.bytes) > max_issue_bytes {
    fail error.conflict(
      "an issue has at most {max_issue_articles} articles and {max_issue_bytes} bytes of text",
      code: "issue_full",
    )
  }
}

pub fn Articles.add_draft(edit self, id: Str, issue: Int, author: Str, title: Title, pages: Pages) {
  bytes = checked_size(pages)
  @rows.insert(id, Article { issue, title, author, status: :draft, revision: 1, bytes })
  @texts.insert(id, pages)
  @reviews.insert(id, Review())
  @check_room(issue)
}

pub fn Articles.revise(edit self, id: Str, title: Title, pages: Pages) {
  // A revision stands for one title and one text.
  claim if succeeds and (old self).rows.row(id) is some(was) {
    @rows.row(id) is some(now)
      and now.title == title
      and @texts.row(id) == some(pages)
      and now.revision
        == was.revision
          + if was.title == title and (old self).texts.row(id) == some(pages) { 0 } else { 1 }
  }

  var article = @get(id)
  if article.status is not :draft {
    fail error.conflict("only a draft can be revised", code: "not_a_draft")
  }

  if pages != @pages(id) {
    article.bytes = checked_size(pages)
    article.revision += 1
    @texts.put(id, pages)
    _ = @reviews.update(id, review => review.start_again())
  } else if title != article.title {
    article.revision += 1
    article.retitlings += 1
  }

  article.title = title
  @rows.put(id, article)
  @check_room(article.issue)
}

pub fn Articles.publish(edit self, id: Str) {
  _ = @rows.update(id, article => { article.status = :published })
}

pub fn Articles.withdraw(edit self, id: Str) {
  _ = @rows.update(id, article => { article.status = :withdrawn })
}

pub fn Articles.remove(edit self, id: Str) {
  if @get(id).status is :published {
    fail error.conflict("withdraw the article first", code: "is_published")
  }

  @rows.remove(id)
  @texts.remove(id)
  @reviews.remove(id)
}
