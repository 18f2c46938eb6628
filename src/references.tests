import ./samples { supports }

fn said(links: [Link]) -> Text { spoken(to(links)) }

expect said([supports(:lee, 1, 4)]) == "page 4 of Exhibit 1"
expect said([supports(:lee, 1, 4), supports(:cho, 1, 4)]) == "page 4 of Exhibit 1"
expect said([supports(:lee, 1, 4, 6)]) == "pages 4 to 6 of Exhibit 1"

test "pages are read in order, and only those that touch are joined" {
  expect said([
    supports(:lee, 1, 10),
    supports(:lee, 1, 2, 3),
    supports(:lee, 1, 4),
    supports(:lee, 1, 6),
  ]) == "pages 2 to 4, 6 and 10 of Exhibit 1"
  expect said([supports(:lee, 1, 2, 9), supports(:lee, 1, 3)]) == "pages 2 to 9 of Exhibit 1"
}

test "each document is named once, with its own pages" {
  expect said([supports(:lee, 1, 1), supports(:lee, 2, 6), supports(:lee, 1, 5)])
    == "pages 1 and 5 of Exhibit 1, and page 6 of Exhibit 2"
}
