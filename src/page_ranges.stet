// Folding page numbers into ranges, as in 3–5, 9.
import json { Json }
import ./articles { PageNumber }

pub data PageRange is Json { first: PageNumber, last: PageNumber }

// The pages may be in any order, and may repeat.
pub fn fold(pages: [PageNumber]) -> List<PageRange> {
  // The ranges have every page that was cited, and no other.
  claim every page in pages {
    any range in result { range.first <= page <= range.last }
  }

  claim every range in result {
    range.first <= range.last and every page: PageNumber {
      if range.first <= page <= range.last { pages.has(page) }
    }
  }

  // They rise, and no two of them could be joined.
  claim every i in 1..result.size { result[i - 1].last + 1 < result[i].first }

  sorted = pages.sorted()
  var ranges = List<PageRange>()
  for at, page in sorted {
    invariant if at == 0 {
      ranges.is_empty()
    } else {
      ranges.size > 0 and ranges[ranges.size - 1].last == sorted[at - 1]
    }

    invariant every i in 0..at {
      any range in ranges { range.first <= sorted[i] <= range.last }
    }

    invariant every range in ranges {
      range.first <= range.last and every inside: PageNumber {
        if range.first <= inside <= range.last { pages.has(inside) }
      }
    }

    if ranges.last() is some(latest) and page <= latest.last + 1 {
      ranges[ranges.size - 1].last = page
    } else {
      ranges.push(PageRange { first: page, last: page })
    }
  }

  ranges
}

pub fn text(ranges: [PageRange]) -> Text {
  ranges
    .map(it => if it.first == it.last { "{it.first}" } else { "{it.first}–{it.last}" })
    .join(", ")
}

expect text(fold([9, 4, 3, 5, 4, 12, 11])) == "3–5, 9, 11–12"
expect text(fold([9_999, 1])) == "1, 9999"
expect fold([]).is_empty()
