# Gaps in the Evidence

This is an HTTP service that keeps a legal case's evidence in Postgres, and describes its weak spots in short sentences suited to listening. It gives a blind lawyer the overview that her colleagues get from a wall chart.

The lawyer lists the points that each claim has to prove, and how many independent sources she wants for each. Paralegals enter passages from documents, and link them to the points that they support or contradict. All of one witness's passages count as one source. She can then hear the gaps, the whole chart, or what would fail if some evidence were excluded.

## A first case
You need Stet, curl 7.82 or later, and Postgres 14 or later. Run these commands in one shell, from the project's top. They start the server on a development database, and wait until it answers.

    export ADMIN_TOKEN=$(openssl rand -hex 16)
    stet run &
    until curl -s 127.0.0.1:8080/healthz; do sleep 1; done

The admin adds an account for Maya, and gets its token. The ids here are those of a new database.

    api() { route=$1; shift; curl -s "127.0.0.1:8080$route" -H "Authorization: Bearer $TOKEN" "$@"; }
    TOKEN=$ADMIN_TOKEN
    api /accounts --json '{"name": "Maya", "role": "member"}'
    TOKEN=$(api /accounts/2/token -X POST | cut -d '"' -f 4)

Maya opens a case, which makes her its lawyer. She enters a point and a passage that supports it.

    api /cases --json '{"title": "Lee v Acme"}'
    api /cases/1/claims --json '{"title": "Breach of contract"}'
    api /cases/1/claims/1/points --json '{"text": "The goods were late", "sources_wanted": 2}'
    api /cases/1/witnesses --json '{"name": "Ann Lee"}'
    api /cases/1/documents --json '{"title": "Exhibit 4"}'
    api /cases/1/documents/1/passages --json '{"witness_id": 1, "first_page": 12, "text": "They came in June."}'
    api /cases/1/points/1/links/1 -X PUT --json '{"stance": "supports"}'

Then she asks for the gaps, and for what would fail without Exhibit 4.

    api /cases/1/gaps
    api /cases/1/documents/1/if-excluded

She hears these two answers:

    2 findings follow on the gaps in the evidence.
    In "Breach of contract", the point "The goods were late" has only 1 of the 2 sources wanted, from Ann Lee at page 12 of Exhibit 4.
    The claim "Breach of contract" depends on one witness, Ann Lee, for the point "The goods were late", at page 12 of Exhibit 4.

    1 finding follows on what would fail without Exhibit 4.
    In "Breach of contract", the point "The goods were late" would have no support without page 12 of Exhibit 4.

## Running it for a firm
`stet release` builds the server, as out/main. Start that with ADMIN_TOKEN set to a secret of at least 16 bytes, and DATABASE_URL set to a Postgres database in UTF8. It creates its tables, and listens on 127.0.0.1:8080 unless HOST and PORT say otherwise. Set HOSTS to any public names that it's called by. It speaks plain HTTP, so put TLS in front of it on a network.

- Stop the old copies of the server before an upgrade. One from before motions were added would go on counting barred evidence.
- If ADMIN_TOKEN leaks, change it, and also replace any token that was issued for the admin's account, since that one goes on working.
- A report on the largest case takes the server to about 400 MB. That's for one report at a time, and several at once take more.

## Reports
The reports' paths are below /cases/ID. Each report is plain text with one sentence on a line. With `Accept: application/json`, each sentence also has its kind, ids and references.

- `GET /gaps` has the points with no support or too few sources, the claims that depend on one witness or have no points, and the contradictions.
- `GET /chart` has every point in order, strong or weak, and what contradicts it.
- `GET /documents/ID/if-excluded` has the claims and points that would fail, and the claims that would come to depend on one witness. It changes nothing.
- `GET /motions/ID/if-granted` has the same for all of a motion's targets together, on top of what's excluded now. It works for a denied motion too.
- `GET /worst-case` has the same for all pending motions together.

Add `?claim_id=ID` to the first two to hear one claim.

## Keeping the file
Every request needs a bearer token. Bodies are JSON, and a PUT takes the same fields as the POST, though one to a motion may leave some out. A list has `items`, and `next` if there are more, which you pass back as `?after=`. A write that's repeated with the same `Idempotency-Key` header is done once.

Staff, such as the admin, add an account by `POST /accounts`, with a `name` and a `role` of member or staff. They issue its token by `POST /accounts/ID/token`, which ends the account's last one. Staff are trusted, since they can reach any case by issuing a token for one of its members.

Any account can see itself by `GET /me`, list its cases by `GET /cases`, and open one by `POST /cases` with a `title`.

The other paths are below /cases/ID, and all of that case's members may read them.

| Who writes | GET and POST | PUT and DELETE | Fields |
|-|-|-|-|
| A lawyer | `/members` (GET only) | `/members/ACCOUNT_ID` | `role`: lawyer or paralegal |
| A lawyer | `/claims` | `/claims/ID` | `title` |
| A lawyer | `/claims/ID/points` | `/points/ID` | `text`, `sources_wanted` |
| A lawyer | | `/documents/ID/exclusion` | None. PUT excludes, and DELETE readmits |
| A lawyer | `/motions` | `/motions/ID` | `title`, `status`: pending, granted or denied, and 1 to 100 `targets` |
| Any member | `/witnesses` | `/witnesses/ID` | `name` |
| Any member | `/documents` | `/documents/ID` | `title` |
| Any member | `/documents/ID/passages` | `/passages/ID` | `witness_id`, `text`, `first_page`, and `last_page` if it runs on |
| Any member | `/points/ID/links` (GET only) | `/points/ID/links/PASSAGE_ID` | `stance`: supports or contradicts |

A PUT to a point or a passage applies every field that it sends, so one that's made from an earlier list can undo a colleague's change.

A new passage with no `last_page`, or a null one, is on one page. A PUT without it keeps the passage's last page if `first_page` is unchanged. If `first_page` changes, a passage on one page moves to that page, and one on several gets 400 for `last_page`, after any 404 or 403.

A name that's already in its list gets 409, even with other capitals, spaces, full stops, commas, apostrophes or closing punctuation, so "JR Ewing" can't join "J.R. Ewing". Other spellings, such as "A. Lee" and "Ann Lee", are two witnesses and count as two sources. So are two spellings of one name that a case already holds. Other hyphens and double quotes make other names too, even where they look and sound the same.

A document that's entered twice, as "Exhibit 12" and "Ex. 12", is two documents. Excluding one leaves the other, and they can't be merged.

## Merging a witness who was entered twice
To merge two witnesses, `POST /witnesses/ID/merge`, with a body such as `{"into_witness_id": 1}`. The witness in the path is the duplicate, and the one in the body is kept. The reply has the kept witness's `id` and `name`. **There's no undoing a merge.**

The duplicate's passages become the kept witness's, with the same ids, pages, text and links, so the two count as one source. A motion that targeted the duplicate now targets the kept witness, and a bar on either covers the passages of both. The duplicate is gone, and that name is free again.

A duplicate that isn't in the case gets 404, and an `into_witness_id` that isn't another of its witnesses gets 400. A merge takes a lawyer when a motion of any status has either witness as a target, so a paralegal then gets 403. Any member may make every other merge, even if the passages are on struck pages or in an excluded document. A refusal changes nothing.

## Motions
A motion's `targets` may overlap, and each has one of these forms:

| Target | It covers |
|-|-|
| `{"document_id": 1}` | All of that document's passages |
| `{"document_id": 1, "first_page": 16, "last_page": 21}` | Each of its passages that shares a page with that range. Leave out `last_page` for one page |
| `{"witness_id": 1}` | Every passage that originates with that witness, in any document |

A passage that shares a page with a range is covered whole, and cited by all of its own pages. To keep the rest, split the passage: shorten it to the pages that are struck, by sending both `first_page` and `last_page`, and enter and link the others as a new one.

A POST needs `title`, `status` and `targets`. A PUT needs at least one of them, or gets 400, and its reply is the whole motion. What's left out or null stays as it's saved at that moment. A field that's sent always applies, so **send only what you're changing,** as in `{"title": "Double hearsay"}`. A `status` from an earlier list would undo any ruling that a colleague has entered since.

A pending or denied motion excludes nothing. A granted one excludes the passages that it covers, including any that are entered or corrected later, and their links stay. Any status may change to any other. A passage counts again once no granted motion covers it and its document isn't excluded.

While a granted motion targets a whole document, that's an excluded document, and readmitting it gets 409 with the motion's title and the code `motion_granted`. A motion never sets or clears the document's own exclusion.

Only a lawyer may rename a witness or a document that a granted motion targets, or edit the witness or pages of a passage that it covers. A paralegal's merge can give a passage on struck pages another witness, but it stays excluded. A witness or a document that any motion targets can't be deleted.

NOTES.md has the exact rule for names, the limits, and what was decided where SPEC.md is silent.

## What's proved
`stet prove` checks the proofs, and `stet test --scripts` runs the tests.

The proofs about findings start from one claim and its evidence, once those have been read from the database. They cover the facts that each finding holds. **The words that you hear are only tested,** including the names, counts and page numbers in a sentence.

- **A point's sources** are exactly the witnesses who support it in evidence that isn't excluded, each counted once. A person who was entered twice is two witnesses until they're merged.
- **The gaps** include each point with no support or too few sources, each witness who is a point's only source, each contradicting passage that isn't excluded, and a claim that has no points. A claim's unsupported points come first, then those with too few sources, then the witnesses it depends on, then contradictions.
- **The chart** rates each point once, in order, and follows it with every contradiction that isn't excluded.
- **A motion's targets** cover exactly the passages that the table under Motions says. Excluding those changes no other passage, and a barred witness is then never a source.
- **Asking about a motion** sets aside the same passages that granting it would exclude, on top of what's excluded already.
- **Asking about a document or about motions** says that a claim would fail exactly when all of its points have enough sources now and one then wouldn't. It reports each point that would lose a source and be left short, and each that would come to rest on one witness. It reports nothing that wouldn't get worse.
- **Every finding's facts are true,** and it cites the passages that show them and no others. It cites at least one, unless there's no evidence to cite. Excluded evidence is cited only to say why a point has no support.
- **No finding about a claim is given twice.** This relies on the database to give each point its own id, and each witness one name.
- **A finding's list of references** has exactly the pages that it cites, in order and under the right titles, with pages that touch joined into one range.
- **A report's text** begins with its number of findings, and exactly that many lines follow, counting by line feeds. Each line is one finding's sentence, and ends with a full stop.

The files src/meaning.stet and src/loss_meaning.stet define what makes a finding true. The proofs don't rule out a request that fails or runs out of memory.

These are proved about changes to a case:

- **The check for a lawyer** lets every lawyer through, and no paralegal. It guards changes to members, claims, points and motions, and excluding or readmitting a document. A paralegal can still get a passage excluded, by correcting it so that a granted motion covers it.
- **The checks for what a ruling leaves to a lawyer** refuse no lawyer. They refuse a paralegal exactly when she renames a witness or a document that a granted motion targets, renames or deletes an excluded document, or changes the witness or pages of a passage that a granted motion covers. Reading those motions, and making the right check on each route, are only tested.
- **The step of a merge that moves a motion's targets** writes nothing for a paralegal, and lets her go on only once a lookup has said of each witness that no motion targets them.
- **An edit to a passage** that gives it no new page keeps its pages, and any page that it gives applies. Without `last_page`, a passage never shrinks or grows, and the only edit that can't be placed is a new `first_page` for one on several pages. This covers working out the pages. Reading the old ones, saving the new ones and sending the 400 are only tested.
- **Asking about a document or about motions** writes nothing to the database.

## What's only tested

### Reports
- Tests cover reading a case from the database, choosing what was asked about, and gathering each claim's findings into one report.
- They cover the wording, any order that isn't given above, and the rest of the JSON. All five reports are compared word for word with an independent model on generated cases, both directly and through the server, where the case is also put through every kind of edit.

### Exclusions and motions
- The answer about a document or a motion matches what excluding or granting it in the database then does.
- The granted motions, and no others, are applied to every report and to the lists of links and documents. Denying or deleting one leaves no trace in the findings.
- A PUT to a motion changes just the parts that it gives, for every mix of them and each status. A ruling and a new title that are sent at once both take effect.

### Merges
- A merge makes two witnesses one source, loses no passage or link, and changes nobody else's. It's done whole or not at all, through crashes and lost replies.
- It looks up the right witnesses' targets, and moves only the duplicate's. On generated cases, a paralegal's merges change no motion, nor which passages any motion covers.

### Names
- Which names are the same is tested on generated spellings for witnesses, documents, claims and points, and on examples for motions. A saved case that holds a name twice keeps its findings.
- A name with no visible letter or digit, or with a control character, is refused with the right reason. A line break that another program saved in a name is read as a space.

### Access
- Every route is tested for who may see and change a case, with the caller's real role. Other tests have people act at the same time.
- An outsider gets the same replies whether a case's entries exist or not. That leaves out timing and the ids of new entries.
- A token that has been replaced can't issue another.

### Size
- A full case refuses one more claim, point, link or motion.
- The script test/largest_case.py runs the largest case that the limits allow on the built server, with Postgres's statistics stale, and slow/largest_case.sh also tries it with missing and fresh ones. Its reports took under 2 seconds each, and a merge of 20,000 passages and as many targets took about a second.

## What's checked as it runs
The database checks on every write that a case keeps a lawyer, that a new or changed name isn't already in its list, and that a link or a motion's target stays inside its case. It compares names by the `name_key` that the server saves with each, so that check doesn't cover another program's writes. A write to a document that doesn't use a lawyer's access is checked as it runs, and can neither touch an excluded document nor exclude one.
