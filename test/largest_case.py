#!/usr/bin/env python3
"""Fills a case to its limits with the longest names, and has the built server report on it, list it
and edit it. No request may be slow, whatever Postgres knows about the size of the case.

By itself it tries stale statistics, from before the case was opened, which mislead Postgres most.
slow/largest_case.sh also has it try missing and fresh ones.

Each check begins with `set_case`, which undoes whatever came before, so any of them can run alone."""
import json
import os
import subprocess
import sys
import time
import urllib.error
import urllib.request
from dataclasses import dataclass, replace

TOKEN = "the-admin-token-for-this-script"
CLAIMS, POINTS, LINKS = 200, 2_000, 20_000
MOTIONS, TARGETS = 200, 100
MAX_SECONDS = 15
TABLES = ["case_member", "claim", "point", "witness", "document", "passage", "link", "motion", "target"]


def call(method, path, body=None, accept="application/json"):
    data = None if body is None else json.dumps(body).encode()
    headers = {"authorization": f"Bearer {TOKEN}", "content-type": "application/json", "accept": accept}
    request = urllib.request.Request(os.environ["URL"] + path, data, headers, method=method)
    try:
        with urllib.request.urlopen(request, timeout=MAX_SECONDS) as reply:
            return reply.status, reply.read().decode()
    except urllib.error.HTTPError as refusal:
        return refusal.code, refusal.read().decode()


def expect_status(wanted, method, path, body=None):
    status, text = call(method, path, body)
    assert status == wanted, (method, path, status, text[:200])
    return text


# Generic plans keep the foreign keys of these bulk writes quick to check when statistics are stale.
def sql(statements):
    statements = "set plan_cache_mode = force_generic_plan;" + statements
    command = ["psql", "-q", "-v", "ON_ERROR_STOP=1", os.environ["DATABASE_URL"]]
    subprocess.run(command, input=statements.encode(), check=True)


def wait_until_serving():
    for _ in range(300):
        try:
            if call("GET", "/healthz")[0] == 200:
                return
        except OSError:
            pass
        time.sleep(0.1)
    raise SystemExit("the server didn't start")


def empty_database():
    sql("""
        begin;
        truncate claim, witness, document, motion restart identity cascade;
        delete from case_member;
        delete from case_file;
        alter sequence case_file_id_seq restart;
        commit;
        """)


def gather_statistics():
    sql(f"analyze {', '.join(TABLES)}")


# Postgres plans a statement from statistics that it only gathers once a tenth of a table has
# changed. So in a firm that has other cases, it can take a new one to be empty for a long time.
def gather_statistics_on_older_cases():
    sql("""
        begin;
        insert into case_file select c, 'Older' from generate_series(101, 120) c;
        insert into case_member select c, 1, 'lawyer' from generate_series(101, 120) c;
        create temporary view entry as select c * 1000 + n as id, c, n
          from generate_series(101, 120) c, generate_series(1, 500) n order by id;
        insert into claim select id, c, n, n from entry where n <= 5;
        insert into point select id, c, c * 1000 + n % 5 + 1, n, n, 2 from entry where n <= 50;
        insert into witness select id, c, n, n from entry;
        insert into document select id, c, n, n from entry;
        insert into passage select id, c, id, id, 1, 1, 'I saw it.' from entry;
        insert into link select c, c * 1000 + n % 50 + 1, id, 'supports' from entry;
        insert into motion select id, c, n, n, 'granted' from entry where n <= 5;
        insert into target select c, c * 1000 + n % 5 + 1, n, id from entry where n <= 50;
        commit;
        """)
    gather_statistics()


@dataclass(frozen=True)
class Shape:
    """How a full case's entries are tied together. Each field is SQL, in which n is the entry's own
    number, counting from 1. That's also its id, and link n is to passage n.

    Passage n is on page 2n, so the odd pages are empty. Target n is in motion n % MOTIONS + 1."""

    claim_of_point: str = f"n % {CLAIMS} + 1"
    sources_wanted: str = f"{LINKS // POINTS}"
    document_of_passage: str = "n"
    witness_of_passage: str = "n"
    point_of_link: str = f"n % {POINTS} + 1"
    stance: str = "'supports'"
    ruling: str = "'denied'"
    document_of_target: str = "n"
    page_of_target: str = "2 * n"
    witness_of_target: str = "null"


# Each link has a witness and a document of its own, and each point has just the sources that it
# wants. Each passage's page is a target of one denied motion.
SPREAD_OUT = Shape()

# Every link is on one point, and every passage and target is in one document, so each could be
# tried with each. The motions are granted, but they strike only empty pages.
BUSY_POINT, BUSY_DOCUMENT = 1, 1
BUSY_CLAIM = BUSY_POINT % CLAIMS + 1
CROWDED = Shape(
    point_of_link=f"{BUSY_POINT}",
    document_of_passage=f"{BUSY_DOCUMENT}",
    document_of_target=f"{BUSY_DOCUMENT}",
    page_of_target="2 * n + 1",
    ruling="'granted'",
)


def rows_of(shape):
    """Returns each table's name, size, key and other columns, with the SQL for each column. A table
    comes after those that it refers to. Each name is 200 characters of up to four bytes."""
    by_id, name, name_key = {"id": "n"}, r"rpad(n::text, 200, U&'\+020000')", "n::text"
    target_page = f"({shape.page_of_target})::int"
    return [
        ("claim", CLAIMS, by_id, {"title": name, "name_key": name_key}),
        ("point", POINTS, by_id, {
            "claim_id": shape.claim_of_point, "sources_wanted": shape.sources_wanted,
            "text": name, "name_key": name_key,
        }),
        ("witness", LINKS, by_id, {"name": name, "name_key": name_key}),
        ("document", LINKS, by_id, {"title": name, "name_key": name_key, "is_excluded": "false"}),
        ("passage", LINKS, by_id, {
            "document_id": shape.document_of_passage, "witness_id": shape.witness_of_passage,
            "first_page": "2 * n", "last_page": "2 * n", "text": "'I saw it.'",
        }),
        ("link", LINKS, {"point_id": shape.point_of_link, "passage_id": "n"}, {"stance": shape.stance}),
        ("motion", MOTIONS, by_id, {"status": shape.ruling, "title": name, "name_key": name_key}),
        ("target", MOTIONS * TARGETS, {"motion_id": f"n % {MOTIONS} + 1", "position": "n"}, {
            "document_id": f"({shape.document_of_target})::bigint",
            "first_page": target_page, "last_page": target_page,
            "witness_id": f"({shape.witness_of_target})::bigint",
        }),
    ]


def set_case(shape, **changes):
    """Makes case 1 hold exactly these rows. This goes straight to the database, since so many
    requests would take minutes, and only writes the rows that differ."""
    writes, deletions = [], []
    for table, size, key, rest in rows_of(replace(shape, **changes)):
        keys, columns = ", ".join(key), ", ".join(key | rest)
        wanted = f"from generate_series(1, {size}) n"
        saved = f"from {table} where case_id = 1"
        writes.append(f"""
            insert into {table} (case_id, {columns})
            select 1, * from (select {", ".join((key | rest).values())} {wanted} except select {columns} {saved}) differing
            order by 2
            on conflict (case_id, {keys}) do update set {", ".join(f"{each} = excluded.{each}" for each in rest)};
            """)
        deletions.append(f"""
            delete {saved} and ({keys}) in (select {keys} {saved} except select {", ".join(key.values())} {wanted});
            """)
    sql("set enable_nestloop = off; set work_mem = '64MB';" + "".join(writes + deletions[::-1]))


def open_case():
    expect_status(201, "POST", "/cases", {"title": "Lee v Acme"})

    # The entries that checks add get ids beyond those that set_case uses.
    for table in ["claim", "point", "witness", "document", "passage", "motion"]:
        sql(f"alter sequence {table}_id_seq restart with {LINKS + 1}")
    set_case(SPREAD_OUT)


def expect_findings(count, report):
    for accept in ["text/plain", "application/json"]:
        started = time.monotonic()
        status, text = call("GET", f"/cases/1/{report}", accept=accept)
        print(f"{report} as {accept}: {len(text):,} characters in {time.monotonic() - started:.2f} s")
        assert status == 200, (report, status, text[:200])
        if accept == "text/plain":
            opening, *findings = text.splitlines()
        else:
            answer = json.loads(text)
            opening, findings = answer["opening"], answer["findings"]
        assert opening.startswith(f"{count} finding") and len(findings) == count, (report, opening)


def check_limits():
    set_case(SPREAD_OUT)
    expect_status(409, "POST", "/cases/1/claims", {"title": "One more"})
    expect_status(409, "POST", "/cases/1/claims/1/points", {"text": "One more", "sources_wanted": 1})
    linked_point, other_point = 1 % POINTS + 1, 1  # for passage 1
    expect_status(409, "PUT", f"/cases/1/points/{other_point}/links/1", {"stance": "supports"})
    expect_status(204, "PUT", f"/cases/1/points/{linked_point}/links/1", {"stance": "supports"})
    motion = {"title": "One more", "status": "denied", "targets": [{"witness_id": 1}]}
    expect_status(409, "POST", "/cases/1/motions", motion)

    passage = {"witness_id": 1, "first_page": 999_999_999, "text": "\U00020000" * 10_000}
    expect_status(201, "POST", "/cases/1/documents/1/passages", passage)
    expect_status(201, "POST", "/cases/1/witnesses", {"name": "\U00020000" * 200})
    expect_status(201, "POST", "/cases/1/witnesses", {"name": "\U00020000." * 100})
    expect_status(409, "POST", "/cases/1/witnesses", {"name": "\U00020000" * 100})
    expect_status(400, "POST", "/cases/1/witnesses", {"name": "a" * 201})

    # This is nearly the largest body, and only its last character is one that no name may hold.
    refusal = expect_status(400, "POST", "/cases/1/witnesses", {"name": "a" * 130_000 + "\t"})
    assert "control character" in refusal, refusal[:200]


def check_motions():
    # The links of each claim are the targets of one motion, so every claim would fail.
    set_case(SPREAD_OUT)
    expect_findings(1 + POINTS // CLAIMS, "motions/1/if-granted")
    set_case(SPREAD_OUT, ruling="'pending'")
    expect_findings(CLAIMS + POINTS, "worst-case")

    # This makes the most findings, since each point is also left with one witness.
    sparing_one_link_each = replace(SPREAD_OUT, page_of_target=f"case when n <= {POINTS} then 1 else 2 * n end")
    set_case(sparing_one_link_each, ruling="'pending'")
    expect_findings(CLAIMS + 2 * POINTS, "worst-case")

    set_case(sparing_one_link_each, ruling="'granted'")
    expect_findings(2 * POINTS, "gaps")
    expect_findings(POINTS, "chart")
    expect_findings(1, "documents/1/if-excluded")


def check_reports():
    set_case(SPREAD_OUT)
    expect_findings(0, "gaps")
    expect_findings(POINTS, "chart")
    expect_findings(2, "documents/1/if-excluded")

    # This makes the most findings: one for each link, and one for each point.
    set_case(SPREAD_OUT, stance="'contradicts'")
    expect_findings(LINKS + POINTS, "gaps")
    expect_findings(LINKS + POINTS, "chart")


# One witness has every link, on one point, so a finding cites every document.
def check_longest_findings():
    one_source = replace(SPREAD_OUT, point_of_link=f"{BUSY_POINT}", witness_of_passage="1")
    set_case(one_source)
    expect_findings(POINTS + 1, "gaps")
    expect_findings(0, "documents/1/if-excluded")

    # With that point alone in claim 1, and content with its one source, both would fail.
    alone = f"case when n = {BUSY_POINT} then 1 else n % {CLAIMS - 1} + 2 end"
    set_case(one_source, claim_of_point=alone, sources_wanted="1", ruling="'pending'")
    expect_findings(2, "worst-case")


def check_motions_on_one_document():
    set_case(CROWDED, ruling="'pending'", page_of_target="2 * n")
    expect_findings(1, "worst-case")
    expect_findings(0, "motions/1/if-granted")

    set_case(CROWDED, ruling="'pending'")
    expect_findings(0, "worst-case")
    set_case(CROWDED)
    expect_findings(POINTS - 1, "gaps")
    expect_findings(1, f"documents/{BUSY_DOCUMENT}/if-excluded")


def check_lists():
    set_case(CROWDED)
    for entries in [
        "motions", "claims", f"claims/{BUSY_CLAIM}/points", "witnesses", "documents",
        f"documents/{BUSY_DOCUMENT}/passages", f"points/{BUSY_POINT}/links",
    ]:
        expect_status(200, "GET", f"/cases/1/{entries}")


def check_renames():
    set_case(CROWDED)
    longest, respelled = "\U00020001 " * 100, "\U00020001" * 100
    for entries, field, rest in [
        ("witnesses", "name", {}),
        ("documents", "title", {}),
        ("claims", "title", {}),
        ("points", "text", {"sources_wanted": 10}),
        ("motions", "title", {"status": "granted", "targets": [{"document_id": BUSY_DOCUMENT}] * TARGETS}),
    ]:
        other = CLAIMS + 1 if entries == "points" else 2  # It's in the same list as entry 1.
        expect_status(200, "PUT", f"/cases/1/{entries}/1", {field: longest, **rest})
        expect_status(409, "PUT", f"/cases/1/{entries}/{other}", {field: respelled, **rest})


def check_exclusions():
    set_case(CROWDED)
    ruled_out = BUSY_DOCUMENT + 1
    expect_status(200, "PUT", "/cases/1/motions/1", {"targets": [{"document_id": ruled_out}] * TARGETS})
    expect_status(200, "PUT", f"/cases/1/documents/{ruled_out}/exclusion")
    expect_status(409, "DELETE", f"/cases/1/documents/{ruled_out}/exclusion")

    # Every other target is in this document, but is only a page of it.
    expect_status(200, "DELETE", f"/cases/1/documents/{BUSY_DOCUMENT}/exclusion")


def check_motion_edits():
    set_case(CROWDED)
    expect_status(204, "DELETE", f"/cases/1/motions/{MOTIONS}")  # This makes room for the next.
    pages = {"document_id": BUSY_DOCUMENT, "first_page": 999_999_998, "last_page": 999_999_999}
    motion = {"title": "\U00020002" * 200, "status": "granted", "targets": [pages] * TARGETS}
    expect_status(201, "POST", "/cases/1/motions", motion)

    whole = {"document_id": BUSY_DOCUMENT}
    for change in [{"status": "denied"}, {"title": "\U00020003" * 200}, {"targets": [whole] * TARGETS}]:
        amended = json.loads(expect_status(200, "PUT", "/cases/1/motions/1", change))
        assert len(amended["targets"]) == TARGETS and amended["status"] == "denied", change.keys()


def check_passage_edits():
    set_case(CROWDED)
    path, struck_page = "/cases/1/passages/1", 3
    expect_status(200, "PUT", path, {"witness_id": 1, "first_page": struck_page, "text": "I saw it."})

    passage = {"witness_id": 1, "first_page": 1, "text": "\U00020000" * 10_000}
    expect_status(200, "PUT", path, {**passage, "last_page": 999_999_999})
    assert json.loads(expect_status(200, "PUT", path, passage))["last_page"] == 999_999_999
    expect_status(400, "PUT", path, {**passage, "first_page": 2})


def check_deletions():
    set_case(CROWDED)
    spare = 2  # Witness 2 has only passage 2, and document 2 and point 2 have nothing.
    for entry in [
        f"points/{BUSY_POINT}/links/1",
        f"passages/{spare}", f"witnesses/{spare}", f"documents/{spare}", f"points/{spare}",
        f"claims/{CLAIMS}",
        f"claims/{BUSY_CLAIM}",  # This takes every link with it.
    ]:
        expect_status(204, "DELETE", f"/cases/1/{entry}")


# Each duplicate has every passage. The barred witness has every target, and is in turn neither of
# the pair, the one who is kept and the duplicate.
def check_merges():
    quoted, bystander, barred, added_last = 1, 2, 3, LINKS
    set_case(
        CROWDED, witness_of_passage=f"{quoted}",
        document_of_target="null", page_of_target="null", witness_of_target=f"{barred}",
    )
    for duplicate, kept in [(quoted, bystander), (bystander, barred), (barred, added_last)]:
        started = time.monotonic()
        expect_status(200, "POST", f"/cases/1/witnesses/{duplicate}/merge", {"into_witness_id": kept})
        print(f"merge in {time.monotonic() - started:.2f} s")
    expect_findings(POINTS, "gaps")  # The kept witness is now barred, so no point has support.


# Any order works. This one keeps like shapes together, which leaves set_case the least to write.
CHECKS = [
    check_limits, check_motions, check_reports, check_longest_findings, check_motions_on_one_document,
    check_lists, check_renames, check_exclusions, check_motion_edits, check_passage_edits, check_deletions,
    check_merges,
]

server = subprocess.Popen([os.environ["PROGRAM"]], env={**os.environ, "ADMIN_TOKEN": TOKEN})
try:
    wait_until_serving()
    sql("".join(f"alter table {table} set (autovacuum_enabled = false);" for table in TABLES))

    for statistics in sys.argv[1:] or ["stale"]:
        print(f"With {statistics} statistics")
        empty_database()
        if statistics == "stale":
            gather_statistics_on_older_cases()
        open_case()
        if statistics == "fresh":
            gather_statistics()
        for check in CHECKS:
            check()
finally:
    server.terminate()
    server.wait()
