// The documents and pages that a finding cites.
import json { Json }
import ./english { Line }
import ./evidence { Link }
import ./names

// A run of pages in one document.
pub data Reference is Json { document_id: Int, document: Line, first_page: Int, last_page: Int }

pub spec fn cites(references: [Reference], document_id: Int, page: Int) -> Bool {
  any run in references {
    run.document_id == document_id and run.first_page <= page <= run.last_page
  }
}

pub spec fn is_on_page(links: [Link], document_id: Int, page: Int) -> Bool {
  any link in links {
    link.document.id == document_id and link.first_page <= page <= link.last_page
  }
}

spec fn is_titled_from(links: [Link], run: Reference) -> Bool {
  any link in links {
    link.document.id == run.document_id and link.document.name == run.document
  }
}

spec fn are_apart(runs: [Reference]) -> Bool {
  every at in 1..runs.size {
    runs[at - 1].document_id < runs[at].document_id
      or (runs[at - 1].document_id == runs[at].document_id
        and runs[at - 1].last_page + 1 < runs[at].first_page)
  }
}

// Returns the pages that these passages are on, by document and then by page. Pages that overlap or
// follow each other become one run, which is quicker to listen to.
pub fn to(links: [Link]) -> List<Reference> {
  claim every document_id: Int, page: Int {
    cites(result, document_id, page) == is_on_page(links, document_id, page)
  }

  // Each run has its own document's title.
  claim every run in result { is_titled_from(links, run) }

  // No page is read twice or out of order, and no two runs could have been one.
  claim are_apart(result)

  sorted = links.sorted_by(link => (link.document.id, link.first_page))
  var runs = List<Reference>()
  for done, link in sorted {
    invariant every document_id: Int, page: Int {
      cites(runs, document_id, page) == is_on_page(sorted[..done], document_id, page)
    }

    invariant every run in runs { is_titled_from(sorted, run) }
    invariant are_apart(runs)
    invariant if runs.last() is some(run) {
      done > 0
        and run.document_id == sorted[done - 1].document.id
        and run.first_page <= sorted[done - 1].first_page
    }

    add_pages(edit runs, link)
  }

  runs
}

fn add_pages(edit runs: List<Reference>, link: Link) {
  claim every document_id: Int, page: Int {
    cites(runs, document_id, page)
      == (cites(old runs, document_id, page) or is_on_page([link], document_id, page))
  }

  if edit runs.last() is some(run) and run.is_continued_by(link) {
    run.last_page = max(run.last_page, link.last_page)
    return
  }

  runs.push(Reference {
    document_id: link.document.id,
    document: link.document.name,
    first_page: link.first_page,
    last_page: link.last_page,
  })
}

fn Reference.is_continued_by(self, link: Link) -> Bool {
  link.document.id == @document_id
    and @first_page <= link.first_page
    and link.first_page - 1 <= @last_page
}

// Returns words such as "pages 2 to 4 and 9 of Exhibit 1, and page 3 of Exhibit 5".
pub fn spoken(references: [Reference]) -> Text {
  claim not result.has('\n')

  var phrases = List<Text>()
  for runs in references.chunks_by(run => run.document_id) {
    phrases.push(spoken_for_one_document(runs))
  }

  // Each phrase may have an "and" of its own, so a comma gives the voice a pause before the last.
  english.list(phrases, last_joint: ", and ")
}

fn spoken_for_one_document(runs: [Reference]) -> Text {
  claim not result.has('\n')

  noun = if runs is [only] and only.first_page == only.last_page { "page" } else { "pages" }
  pages = runs.map(run => if run.first_page == run.last_page {
    "{run.first_page}"
  } else {
    "{run.first_page} to {run.last_page}"
  })

  "{noun} {english.list(pages)} of {names.inside_sentence(runs[0].document)}"
}
