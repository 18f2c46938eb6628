# Gaps in the Evidence

A case file service that matches evidence to the points a claim must prove, and describes the weak spots in short sentences suited to listening. A lawyer lists each claim's points and how many independent sources she wants. Paralegals link passages that support or contradict them. She can then hear the gaps, the whole chart, or what would fail without a document or if motions to exclude evidence were granted.

## Running it
It needs Postgres 14 or later, and a database in UTF8. `stet release` builds it, as out/main.

    export ADMIN_TOKEN=$(openssl rand -hex 16)
    DATABASE_URL=postgres://localhost/evidence out/main &

It creates its tables, and listens on 127.0.0.1:8080 unless HOST and PORT say otherwise. Set HOSTS to any public names that it's called by. It speaks plain HTTP, so put TLS in front of it on a network.

## A first case
The admin adds an account, and gets its token. The ids here are those of a new database.

    api() { path=$1; shift; curl -s "127.0.0.1:8080$path" -H "Authorization: Bearer $TOKEN" "$@"; }
    TOKEN=$ADMIN_TOKEN
    api /accounts --json '{"name": "Maya", "role": "member"}'
    TOKEN=$(api /accounts/2/token -X POST | cut -d '"' -f 4)

Maya opens a case, which makes her its lawyer, and enters a point and a passage.

    api /cases --json '{"title": "Lee v Acme"}'
    api /cases/1/claims --json '{"title": "Breach of contract"}'
    api /cases/1/claims/1/points --json '{"text": "The goods were late", "sources_wanted": 2}'
    api /cases/1/witnesses --json '{"name": "Ann Lee"}'
    api /cases/1/documents --json '{"title": "Exhibit 4"}'
    api /cases/1/documents/1/passages --json '{"witness_id": 1, "first_page": 12, "text": "They came in June."}'
    api /cases/1/points/1/links/1 -X PUT --json '{"stance": "supports"}'
    api /cases/1/gaps
    api /cases/1/documents/1/if-excluded

The last two answer:

    2 findings follow on the gaps in the evidence.
    In "Breach of contract", the point "The goods were late" has only 1 of the 2 sources wanted, from Ann Lee at page 12 of Exhibit 4.
    The claim "Breach of contract" depends on one witness, Ann Lee, for the point "The goods were late", at page 12 of Exhibit 4.

    1 finding follows on what would fail without Exhibit 4.
    In "Breach of contract", the point "The goods were late" would have no support without page 12 of Exhibit 4.

## Reports
These are below /cases/ID. Each is plain text with one sentence on a line. With `Accept: application/json`, each sentence also has its kind, ids and references.

- `GET /gaps` has the points with no support or too few sources, the claims that depend on one witness or have no points, and the contradictions.
- `GET /chart` has every point in order, strong or weak, and what contradicts it.
- `GET /documents/ID/if-excluded` has the claims and points that would fail, and the claims that would come to depend on one witness. It changes nothing.
- `GET /motions/ID/if-granted` has the same for all of a motion's targets together, on top of what's excluded now. It works for a denied motion too.
- `GET /worst-case` has the same for all pending motions together.

Add `?claim_id=ID` to the first two to hear one claim.

## Keeping the file
Every request needs a bearer token. Bodies are JSON, and a PUT takes the same fields as the POST, though one to a motion may leave some out. A list has `items`, and `next` if there are more, which you pass back as `?after=`. A write that's repeated with the same `Idempotency-Key` header is done once.

- Staff, such as the admin: `POST /accounts` with `name` and a `role` of member or staff, and `POST /accounts/ID/token`, which ends the account's last token. Staff are trusted: they can reach any case, by issuing a token for one of its members.
- Any account: `GET /me`, `GET /cases`, and `POST /cases` with `title`.

The rest are below /cases/ID. All of its members may read them.

| Who writes | GET and POST | PUT and DELETE | Fields |
|-|-|-|-|
| A lawyer | `/members` (GET only) | `/members/ACCOUNT_ID` | `role`: lawyer or paralegal |
| A lawyer | `/claims` | `/claims/ID` | `title` |
| A lawyer | `/claims/ID/points` | `/points/ID` | `text`, `sources_wanted` |
| A lawyer | | `/documents/ID/exclusion` | None. PUT excludes, and DELETE readmits |
| A lawyer | `/motions` | `/motions/ID` | `title`, `status`: pending, granted or denied, and 1 to 100 `targets` |
| Any member | `/witnesses` | `/witnesses/ID` | `name` |
| Any member | `/documents` | `/documents/ID` | `title` |
| Any member | `/documents/ID/passages` | `/passages/ID` | `witness_id`, `text`, `first_page`, and `last_page` if it runs on |
| Any member | `/points/ID/links` (GET only) | `/points/ID/links/PASSAGE_ID` | `stance`: supports or contradicts |

A new passage with no `last_page`, or a null one, is on one page. A PUT without it keeps the passage's last page if `first_page` is unchanged. If `first_page` changes, a passage on one page moves to that page, and one on several gets 400 for `last_page`, after any 404 or 403.

A name that's already in its list gets 409, even with other capitals, spaces, full stops, commas, apostrophes or closing punctuation, so "JR Ewing" can't join "J.R. Ewing". Other spellings, such as "A. Lee" and "Ann Lee", are two witnesses and count as two sources. So are two spellings of one name that a case already holds.

## Merging a witness who was entered twice
To merge two witnesses, `POST /witnesses/ID/merge`, with a body such as `{"into_witness_id": 1}`. The witness in the path is the duplicate, and the one in the body is kept. The reply has the kept witness's `id` and `name`. **There's no undoing a merge.**

The duplicate's passages become the kept witness's, with the same ids, pages, text and links, so the two count as one source. A motion that targeted the duplicate now targets the kept witness, and a bar on either covers the passages of both. The duplicate is gone, and that name is free again.

A duplicate that isn't in the case gets 404, and an `into_witness_id` that isn't another of its witnesses gets 400. A merge takes a lawyer when a motion of any status has either witness as a target, so a paralegal then gets 403. Any member may make every other merge, even if the passages are on struck pages or in an excluded document. A refusal changes nothing.

## Motions
A motion's `targets` may overlap, and each has one of these forms:

| Target | It covers |
|-|-|
| `{"document_id": 1}` | All of that document's passages |
| `{"document_id": 1, "first_page": 16, "last_page": 21}` | Each of its passages that shares a page with that range. Leave out `last_page` for one page |
| `{"witness_id": 1}` | Every passage that originates with that witness, in any document |

A passage that shares a page with a range is covered whole, and cited by all of its own pages. To keep the rest, split the passage: shorten it to the pages that are struck, by sending both `first_page` and `last_page`, and enter and link the others as a new one.

A POST needs `title`, `status` and `targets`. A PUT needs at least one of them, or gets 400, and its reply is the whole motion. What's left out or null stays as it's saved at that moment. A field that's sent always applies, so **send only what you're changing,** as in `{"title": "Double hearsay"}`. A `status` from an earlier list would undo any ruling that a colleague has entered since.

A pending or denied motion excludes nothing. A granted one excludes the passages that it covers, including any that are entered or corrected later, and their links stay. Any status may change to any other. A passage counts again once no granted motion covers it and its document isn't excluded.

While a granted motion targets a whole document, that's an excluded document, and readmitting it gets 409 with the motion's title and the code `motion_granted`. A motion never sets or clears the document's own exclusion.

Only a lawyer may rename a witness or a document that a granted motion targets, or edit the witness or pages of a passage that it covers. A paralegal's merge can give a passage on struck pages another witness, but it stays excluded. A witness or a document that any motion targets can't be deleted.

NOTES.md has the exact rule for names, the limits, and what was decided where SPEC.md is silent.

## What's proved, and what's tested
The proofs about findings start from one claim and its evidence, once those have been read from the database. They cover the facts that each finding holds. **The words that you hear are only tested,** including the names, counts and page numbers in a sentence.

Proved:

- **Sources.** A point's sources are exactly the witnesses who support it in evidence that isn't excluded, each counted once. A person who was entered twice is two witnesses until they're merged.
- **The gaps** include each point with no support or too few sources, each witness who is a point's only source, each contradicting passage that isn't excluded, and a claim that has no points. A claim's unsupported points come first, then those with too few sources, then the witnesses it depends on, then contradictions.
- **The chart** rates each point once, in order, and follows it with every contradiction that isn't excluded.
- **A motion's targets** cover exactly the passages that the table under Motions says. Excluding those changes no other passage, and a barred witness is then never a source.
- **Asking about a motion** sets aside the same passages that granting it would exclude, on top of what's excluded already.
- **Asking about a document or about motions** says that a claim would fail exactly when all of its points have enough sources now and one then wouldn't. It reports each point that would lose a source and be left short, and each that would come to rest on one witness. It reports nothing that wouldn't get worse.
- **Every finding's facts are true,** and it cites the passages that show them and no others. It cites at least one, unless there's no evidence to cite. Excluded evidence is cited only to say why a point has no support.
- **No finding about a claim is given twice.** This relies on the database to give each point its own id, and each witness one name.
- **A finding's list of references** has exactly the pages that it cites, in order and under the right titles, with pages that touch joined into one range.
- **A report's text** begins with its number of findings, and exactly that many lines follow, counting by line feeds. Each line is one finding's sentence, and ends with a full stop.

src/meaning.stet and src/loss_meaning.stet define what makes a finding true. The proofs don't rule out a request that fails or runs out of memory.

These are proved about changes to a case:

- **The check for a lawyer** lets every lawyer through, and no paralegal. It guards changes to members, claims, points and motions, and excluding or readmitting a document. A paralegal can still get a passage excluded, by correcting it so that a granted motion covers it.
- **The step of a merge that moves a motion's targets** writes nothing for a paralegal, and lets her go on only once a lookup has said of each witness that no motion targets them.
- **An edit to a passage** that gives it no new page keeps its pages, and any page that it gives applies. Without `last_page`, a passage never shrinks or grows, and the only edit that can't be placed is a new `first_page` for one on several pages. This covers working out the pages. Reading the old ones, saving the new ones and sending the 400 are only tested.
- **Asking about a document or about motions** writes nothing to the database.

Only tested:

- That each route makes the check for a lawyer where it should, with the caller's real role. That a merge takes that step with the right witnesses, that the lookups give the right answers, and that only the duplicate's targets move.
- Reading the case and its motions from the database, choosing what was asked about, and gathering each claim's findings into one report.
- The wording, any order that isn't given above, and the rest of the JSON. All five reports are compared word for word with an independent model on generated cases, both directly and through the server, where the case is also put through every kind of edit.
- That the answer about a document or a motion matches what excluding or granting it in the database then does.
- That the granted motions, and no others, are applied to every report and to the lists of links and documents, and that denying or deleting one leaves no trace in the findings.
- That a PUT to a motion changes just the parts that it gives, for every mix of them and each status, and that a ruling and a new title sent at once both take effect.
- That a merge makes two witnesses one source, loses no passage or link, and changes nobody else's, and that it's done whole or not at all through crashes and lost replies. On generated cases, a paralegal's merges change no motion, nor which passages any motion covers.
- Which names are the same, on generated spellings for witnesses, documents, claims and points and on examples for motions, and that a saved case which holds a name twice keeps its findings.
- That a name with no visible letter or digit, or with a tab, a line break, a direction mark or another control character, is refused with the right reason, and that a saved name's other line breaks, such as a carriage return, are read as spaces.
- That a replaced token can't issue another.
- Who may see and change a case, on every route, including what a ruling leaves to a lawyer, and what happens when people act at the same time.
- That an outsider gets the same replies whether a case's entries exist or not. That leaves out timing and the ids of new entries, which count up across cases.
- The largest case that the limits allow, on the built server, whether Postgres's statistics are missing, stale or fresh. The gate tries stale ones, and slow/largest_case.sh tries all three. Its reports took under 2 seconds each, and the server about 400 MB. A merge of 20,000 passages and as many targets took about a second.

The database checks on every write that a case keeps a lawyer, that a new or changed name isn't already in its list, and that a link or a motion's target stays inside its case. It compares names by the `name_key` that the server saves with each, so that check doesn't cover another program's writes. A write to a document that doesn't use a lawyer's access is checked as it runs, and can neither touch an excluded document nor exclude one.
