// Cutting a long list into pages.

// Pages are numbered from 1. This one has the items from `start` up to `end`.
pub data Page { number: Size, count: Size, start: Size, end: Size }

// A page that's out of range gives the nearest one, and an empty list has one page.
pub fn nearest_page(wanted: Int, total: Size, page_size: Size) -> Page {
  require page_size > 0

  count = max(1, total.ceil_div(page_size))
  number = wanted.clamp(1, count)
  Page { number, count, start: (number - 1) * page_size, end: min(number * page_size, total) }
}

expect nearest_page(each(-1, 0, 1), 25, 12) == Page { number: 1, count: 3, start: 0, end: 12 }

expect nearest_page(each(3, 4, Int.max_value()), 25, 12)
  == Page { number: 3, count: 3, start: 24, end: 25 }

expect nearest_page(3, 24, 12) == Page { number: 2, count: 2, start: 12, end: 24 }
expect nearest_page(2, 0, 12) == Page { number: 1, count: 1, start: 0, end: 0 }
