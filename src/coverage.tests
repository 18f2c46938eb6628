fn pages(document_id: Int, first: Int, last: Int) -> Target {
  :pages(Pages { document_id, first, last })
}

// Witness 7 speaks on pages 14 to 16 of document 1.
fn covers_testimony(targets: List<Target>) -> Bool {
  Coverage(targets).covers(Place { witness_id: 7, document_id: 1, first_page: 14, last_page: 16 })
}

expect not covers_testimony([])
expect covers_testimony([:witness(7)]) and covers_testimony([:document(1)])
expect not covers_testimony([:witness(1), :document(7)])

test "a range covers a passage that shares even one page with it" {
  expect covers_testimony([
    each(pages(1, 1, 14), pages(1, 15, 15), pages(1, 16, 21), pages(1, 1, 99)),
  ])
  expect not covers_testimony([pages(1, 1, 13), pages(1, 17, 21), pages(2, 14, 16)])
}

test "a long range isn't hidden by short ones inside it" {
  expect covers_testimony([pages(1, 2, 3), pages(1, 1, 20), pages(1, 5, 6), pages(1, 18, 19)])
}

type DocumentId = Int where 1 <= it <= 3
type Page = Int where 1 <= it <= 30
type MorePages = Int where 0 <= it <= 8

data Span { document_id: DocumentId, page: Page, more: MorePages }

test "ranges cover a passage exactly when they strike one of its pages" (
  ranges: List<Span>,
  passage: Span,
) {
  var struck = Set<(Int, Int)>()
  for range in ranges {
    for page in range.page..=range.page + range.more { struck.add((range.document_id, page)) }
  }

  coverage =
    Coverage(ranges.map(range => pages(range.document_id, range.page, range.page + range.more)))
  place = Place {
    witness_id: 1,
    document_id: passage.document_id,
    first_page: passage.page,
    last_page: passage.page + passage.more,
  }

  expect coverage.covers(place) == struck.any(
    ((id, page)) => id == place.document_id and place.first_page <= page <= place.last_page
  )
}
