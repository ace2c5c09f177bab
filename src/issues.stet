// The paper's issues.
import unicode

pub type IssueNumber = Int where 1 <= it <= 99_999

pub type Title = Text
  where it.char_count() <= 200 and not unicode.trim(it).is_empty(), "must have 1 to 200 characters"

pub data Issue { title: Title }
