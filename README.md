# Gaps in the Evidence

A case file service that matches evidence to the points a claim must prove, and describes the weak spots in short sentences suited to listening. A lawyer lists each claim's points and how many independent sources she wants. Paralegals link passages that support or contradict them. She can then hear the gaps, the whole chart, or what would fail without a document.

## Running it
It needs Postgres 14 or later, and a database in UTF8. `stet release` builds it, as out/main.

    export ADMIN_TOKEN=$(openssl rand -hex 16)
    DATABASE_URL=postgres://localhost/evidence out/main &

It creates its tables, and listens on 127.0.0.1:8080 unless HOST and PORT say otherwise. Set HOSTS to any public names that it's called by. It speaks plain HTTP, so put TLS in front of it on a network.

## A first case
The admin adds an account, and gets its token. The ids here are those of a new database.

    api() { path=$1; shift; curl -s "127.0.0.1:8080$path" -H "Authorization: Bearer $TOKEN" "$@"; }
    TOKEN=$ADMIN_TOKEN
    api /accounts --json '{"name": "Maya", "role": "member"}'
    TOKEN=$(api /accounts/2/token -X POST | cut -d '"' -f 4)

Maya opens a case, which makes her its lawyer, and enters a point and a passage.

    api /cases --json '{"title": "Lee v Acme"}'
    api /cases/1/claims --json '{"title": "Breach of contract"}'
    api /cases/1/claims/1/points --json '{"text": "The goods were late", "sources_wanted": 2}'
    api /cases/1/witnesses --json '{"name": "Ann Lee"}'
    api /cases/1/documents --json '{"title": "Exhibit 4"}'
    api /cases/1/documents/1/passages --json '{"witness_id": 1, "first_page": 12, "text": "They came in June."}'
    api /cases/1/points/1/links/1 -X PUT --json '{"stance": "supports"}'
    api /cases/1/gaps
    api /cases/1/documents/1/if-excluded

The last two answer:

    2 findings follow on the gaps in the evidence.
    In "Breach of contract", the point "The goods were late" has only 1 of the 2 sources wanted, from Ann Lee at page 12 of Exhibit 4.
    The claim "Breach of contract" depends on one witness, Ann Lee, for the point "The goods were late", at page 12 of Exhibit 4.

    1 finding follows on what would fail without Exhibit 4.
    In "Breach of contract", the point "The goods were late" would have no support without page 12 of Exhibit 4.

## Reports
These are below /cases/ID. Each is plain text with one sentence on a line. With `Accept: application/json`, each sentence also has its kind, ids and references.

- `GET /gaps` has the points with no support or too few sources, the claims that depend on one witness or have no points, and the contradictions.
- `GET /chart` has every point in order, strong or weak, and what contradicts it.
- `GET /documents/ID/if-excluded` has the claims and points that would fail, and the claims that would come to depend on one witness. It changes nothing.

Add `?claim_id=ID` to the first two to hear one claim.

## Keeping the file
Every request needs a bearer token. Bodies are JSON, and a PUT takes the same fields as the POST. A list has `items`, and `next` if there are more, which you pass back as `?after=`. A write that's repeated with the same `Idempotency-Key` header is done once.

- Staff, such as the admin: `POST /accounts` with `name` and a `role` of member or staff, and `POST /accounts/ID/token`, which ends the account's last token.
- Any account: `GET /me`, `GET /cases`, and `POST /cases` with `title`.

The rest are below /cases/ID. All of its members may read them.

| Who writes | GET and POST | PUT and DELETE | Fields |
|-|-|-|-|
| A lawyer | `/members` (GET only) | `/members/ACCOUNT_ID` | `role`: lawyer or paralegal |
| A lawyer | `/claims` | `/claims/ID` | `title` |
| A lawyer | `/claims/ID/points` | `/points/ID` | `text`, `sources_wanted` |
| A lawyer | | `/documents/ID/exclusion` | None. PUT excludes, and DELETE readmits |
| Any member | `/witnesses` | `/witnesses/ID` | `name` |
| Any member | `/documents` | `/documents/ID` | `title` |
| Any member | `/documents/ID/passages` | `/passages/ID` | `witness_id`, `text`, `first_page`, and `last_page` if it runs on |
| Any member | `/points/ID/links` (GET only) | `/points/ID/links/PASSAGE_ID` | `stance`: supports or contradicts |

A name that's already in its list gets 409, even with other capitals, spaces, full stops, commas, apostrophes or closing punctuation, so "JR Ewing" can't join "J.R. Ewing". Other spellings, such as "A. Lee" and "Ann Lee", are two witnesses and count as two sources. So are two spellings of one name that a case already holds. To merge them, move the passages to one, and delete the other.

NOTES.md has the exact rule for names, the limits, and what was decided where SPEC.md is silent.

## What's proved, and what's tested
Proved, for any claim and evidence once they've been read from the database:

- A point's sources are exactly the witnesses who support it in evidence that isn't excluded, each counted once.
- A claim's gaps include each point with no support or too few sources, and each witness who is a point's only source. Every gap is true, and excluded evidence is cited only to say why a point has no support.
- Asking about a document reports that a claim would fail exactly when all of its points have enough sources now and one then wouldn't. It reports each point that would stop having enough.
- Joining pages into ranges neither drops a page nor adds one.
- A report begins with the number of findings that it holds.

Only tested:

- Reading the case from the database, the wording, one line for each finding, which passages a finding cites, that no contradiction is missed, the chart, and the rest of the answer about a document. Most of that is compared with an independent model on generated cases, through the server too.
- That asking about a document changes nothing, and matches what excluding it then does.
- Which names are the same, on generated spellings in all four lists, and that a saved case which holds a name twice keeps its findings.
- Who may see and change a case, and what happens when people act at the same time.
- The largest case that the limits allow, on the built server. Its reports took under 2 seconds each, and the server about 400 MB.

The database checks on every write that a case keeps a lawyer, that a new or changed name isn't already in its list, and that a link stays inside its case.
