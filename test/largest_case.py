#!/usr/bin/env python3
"""Fills a case to its limits with the longest names, and has the built server report on it, list it
and edit it. No request may be slow, whatever Postgres knows about the size of the case.

By itself it tries stale statistics, from before the case was opened, which mislead Postgres most.
slow/largest_case.sh also has it try missing and fresh ones."""
import json
import os
import subprocess
import sys
import time
import urllib.error
import urllib.request

TOKEN = "the-admin-token-for-this-script"
CLAIMS, POINTS, LINKS = 200, 2_000, 20_000
MOTIONS, TARGETS = 200, 100
MAX_SECONDS = 15
TABLES = ["case_member", "claim", "point", "witness", "document", "passage", "link", "motion", "target"]


def call(method, path, body=None, accept="application/json"):
    data = None if body is None else json.dumps(body).encode()
    headers = {"authorization": f"Bearer {TOKEN}", "content-type": "application/json", "accept": accept}
    request = urllib.request.Request(os.environ["URL"] + path, data, headers, method=method)
    try:
        with urllib.request.urlopen(request, timeout=MAX_SECONDS) as reply:
            return reply.status, reply.read().decode()
    except urllib.error.HTTPError as refusal:
        return refusal.code, refusal.read().decode()


def expect_status(wanted, method, path, body=None):
    status, text = call(method, path, body)
    assert status == wanted, (method, path, status, text[:200])


# Generic plans keep the foreign keys of these bulk writes quick to check when statistics are stale.
def sql(statements):
    statements = "set plan_cache_mode = force_generic_plan;" + statements
    command = ["psql", "-q", "-v", "ON_ERROR_STOP=1", os.environ["DATABASE_URL"]]
    subprocess.run(command, input=statements.encode(), check=True)


def wait_until_serving():
    for _ in range(300):
        try:
            if call("GET", "/healthz")[0] == 200:
                return
        except OSError:
            pass
        time.sleep(0.1)
    raise SystemExit("the server didn't start")


def empty_database():
    sql("""
        begin;
        truncate claim, witness, document, motion restart identity cascade;
        delete from case_member;
        delete from case_file;
        alter sequence case_file_id_seq restart;
        commit;
        """)


def gather_statistics():
    sql(f"analyze {', '.join(TABLES)}")


# Postgres plans a statement from statistics that it only gathers once a tenth of a table has
# changed. So in a firm that has other cases, it can take a new one to be empty for a long time.
def gather_statistics_on_older_cases():
    sql("""
        begin;
        insert into case_file select c, 'Older' from generate_series(101, 120) c;
        insert into case_member select c, 1, 'lawyer' from generate_series(101, 120) c;
        create temporary view entry as select c * 1000 + n as id, c, n
          from generate_series(101, 120) c, generate_series(1, 500) n order by id;
        insert into claim select id, c, n, n from entry where n <= 5;
        insert into point select id, c, c * 1000 + n % 5 + 1, n, n, 2 from entry where n <= 50;
        insert into witness select id, c, n, n from entry;
        insert into document select id, c, n, n from entry;
        insert into passage select id, c, id, id, 1, 1, 'I saw it.' from entry;
        insert into link select c, c * 1000 + n % 50 + 1, id, 'supports' from entry;
        insert into motion select id, c, n, n, 'granted' from entry where n <= 5;
        insert into target select c, c * 1000 + n % 5 + 1, n, id from entry where n <= 50;
        commit;
        """)
    gather_statistics()


# This goes straight to the database, since so many requests would take minutes. Each name is 200
# characters of up to four bytes, and each link has a witness and a document of its own. Each
# passage's page is a target of one denied motion.
def fill_case():
    expect_status(201, "POST", "/cases", {"title": "Lee v Acme"})
    name = r"rpad(n::text, 200, U&'\+020000'), n::text"
    sql(f"""
        insert into claim (case_id, title, name_key) select 1, {name} from generate_series(1, {CLAIMS}) n;
        insert into point (case_id, claim_id, sources_wanted, text, name_key)
          select 1, n % {CLAIMS} + 1, 10, {name} from generate_series(1, {POINTS}) n;
        insert into witness (case_id, name, name_key) select 1, {name} from generate_series(1, {LINKS}) n;
        insert into document (case_id, title, name_key) select 1, {name} from generate_series(1, {LINKS}) n;
        insert into passage (case_id, document_id, witness_id, first_page, last_page, text)
          select 1, n, n, 2 * n, 2 * n, 'I saw it.' from generate_series(1, {LINKS}) n;
        insert into link (case_id, point_id, passage_id, stance)
          select 1, n % {POINTS} + 1, n, 'supports' from generate_series(1, {LINKS}) n;
        insert into motion (case_id, status, title, name_key)
          select 1, 'denied', {name} from generate_series(1, {MOTIONS}) n;
        insert into target (case_id, motion_id, position, document_id, first_page, last_page)
          select 1, n % {MOTIONS} + 1, n, n, 2 * n, 2 * n from generate_series(1, {MOTIONS * TARGETS}) n;
        """)


def set_motions(status):
    sql(f"update motion set status = '{status}' where case_id = 1")


def expect_findings(count, report):
    for accept in ["text/plain", "application/json"]:
        started = time.monotonic()
        status, text = call("GET", f"/cases/1/{report}", accept=accept)
        print(f"{report} as {accept}: {len(text):,} characters in {time.monotonic() - started:.2f} s")
        assert status == 200, (report, status, text[:200])
        if accept == "text/plain":
            opening, *findings = text.splitlines()
        else:
            answer = json.loads(text)
            opening, findings = answer["opening"], answer["findings"]
        assert opening.startswith(f"{count} finding") and len(findings) == count, (report, opening)


def check_limits():
    expect_status(409, "POST", "/cases/1/claims", {"title": "One more"})
    expect_status(409, "POST", "/cases/1/claims/1/points", {"text": "One more", "sources_wanted": 1})
    expect_status(409, "PUT", "/cases/1/points/1/links/1", {"stance": "supports"})
    expect_status(204, "PUT", "/cases/1/points/2/links/1", {"stance": "supports"})  # It's there already.
    motion = {"title": "One more", "status": "denied", "targets": [{"witness_id": 1}]}
    expect_status(409, "POST", "/cases/1/motions", motion)

    passage = {"witness_id": 1, "first_page": 999_999_999, "text": "\U00020000" * 10_000}
    expect_status(201, "POST", "/cases/1/documents/1/passages", passage)
    expect_status(201, "POST", "/cases/1/witnesses", {"name": "\U00020000" * 200})
    expect_status(201, "POST", "/cases/1/witnesses", {"name": "\U00020000." * 100})
    expect_status(409, "POST", "/cases/1/witnesses", {"name": "\U00020000" * 100})
    expect_status(400, "POST", "/cases/1/witnesses", {"name": "a" * 201})


def check_renames():
    longest, respelled = "\U00020001 " * 100, "\U00020001" * 100
    for entries, field, rest in [
        ("witnesses", "name", {}),
        ("documents", "title", {}),
        ("claims", "title", {}),
        ("points", "text", {"sources_wanted": 10}),
        ("motions", "title", {"status": "granted", "targets": [{"document_id": 3}] * TARGETS}),
    ]:
        other = CLAIMS + 1 if entries == "points" else 2  # It's in the same list as entry 1.
        expect_status(200, "PUT", f"/cases/1/{entries}/1", {field: longest, **rest})
        expect_status(409, "PUT", f"/cases/1/{entries}/{other}", {field: respelled, **rest})


def check_motions():
    # The links of each claim are the targets of one motion, so every claim would fail.
    expect_findings(1 + POINTS // CLAIMS, "motions/1/if-granted")
    set_motions("pending")
    expect_findings(CLAIMS + POINTS, "worst-case")

    # This makes the most findings, since each point is also left with one witness.
    sql(f"update target set first_page = 1, last_page = 1 where case_id = 1 and position <= {POINTS}")
    expect_findings(CLAIMS + 2 * POINTS, "worst-case")

    set_motions("granted")
    expect_findings(2 * POINTS, "gaps")
    expect_findings(POINTS, "chart")
    expect_findings(1, "documents/1/if-excluded")
    set_motions("denied")


def check_reports():
    expect_findings(0, "gaps")
    expect_findings(POINTS, "chart")
    expect_findings(2, "documents/1/if-excluded")

    # This makes the most findings: one for each link, and one for each point.
    sql("update link set stance = 'contradicts' where case_id = 1")
    expect_findings(LINKS + POINTS, "gaps")
    expect_findings(LINKS + POINTS, "chart")

    # This makes the longest finding, which cites every document.
    sql("update link set stance = 'supports', point_id = 1 where case_id = 1")
    sql("update passage set witness_id = 1 where case_id = 1")
    expect_findings(POINTS + 1, "gaps")
    expect_findings(0, "documents/1/if-excluded")


# With point 1 alone in its claim, both would fail, and each finding cites every document.
def check_longest_losses():
    sql("update point set claim_id = 3 where claim_id = 2 and id <> 1")
    sql("update point set sources_wanted = 1 where id = 1")
    sql("update target set first_page = 2 * position, last_page = 2 * position where case_id = 1")
    set_motions("pending")
    expect_findings(2, "worst-case")
    sql(f"update point set claim_id = 2 where case_id = 1 and id % {CLAIMS} = 1")


# With every link on one point, and every range in one document, each could be tried with each.
def check_motions_on_one_document():
    sql(f"update passage set document_id = 1, witness_id = id where case_id = 1 and id <= {LINKS}")
    sql("update target set document_id = 1, first_page = 2 * position, last_page = 2 * position where case_id = 1")
    set_motions("pending")
    expect_findings(1, "worst-case")
    expect_findings(0, "motions/1/if-granted")

    sql("update target set first_page = first_page + 1, last_page = last_page + 1 where case_id = 1")
    expect_findings(0, "worst-case")
    set_motions("granted")
    expect_findings(POINTS - 1, "gaps")
    expect_findings(1, "documents/1/if-excluded")


def check_rulings():
    expect_status(200, "PUT", "/cases/1/passages/2", {"witness_id": 1, "first_page": 3, "text": "I saw it."})
    expect_status(200, "PUT", "/cases/1/documents/3/exclusion")
    expect_status(409, "DELETE", "/cases/1/documents/3/exclusion")
    expect_status(200, "DELETE", "/cases/1/documents/1/exclusion")
    expect_status(204, "DELETE", "/cases/1/motions/2")
    pages = {"document_id": 1, "first_page": 999_999_998, "last_page": 999_999_999}
    motion = {"title": "\U00020002" * 200, "status": "granted", "targets": [pages] * TARGETS}
    expect_status(201, "POST", "/cases/1/motions", motion)


def check_small_edits():
    for change in [{"status": "denied"}, {"title": "\U00020003" * 200}, {"targets": [{"document_id": 1}] * TARGETS}]:
        status, text = call("PUT", "/cases/1/motions/3", change)
        assert status == 200 and len(json.loads(text)["targets"]) == TARGETS, (status, text[:200])
    assert json.loads(text)["status"] == "denied"

    passage = {"witness_id": 1, "first_page": 1, "text": "\U00020000" * 10_000}
    expect_status(200, "PUT", "/cases/1/passages/4", {**passage, "last_page": 999_999_999})
    status, text = call("PUT", "/cases/1/passages/4", passage)
    assert status == 200 and json.loads(text)["last_page"] == 999_999_999, (status, text[:200])
    expect_status(400, "PUT", "/cases/1/passages/4", {**passage, "first_page": 2})

    # This is nearly the largest body, and only its last character is one that no name may hold.
    status, text = call("POST", "/cases/1/witnesses", {"name": "a" * 130_000 + "\t"})
    assert status == 400 and "control character" in text, (status, text[:200])


def check_lists():
    for entries in ["motions", "claims", "claims/2/points", "witnesses", "documents", "documents/1/passages", "points/1/links"]:
        expect_status(200, "GET", f"/cases/1/{entries}")


def check_deletions():
    # The last of these has point 1, and so takes every link with it.
    for entry in ["points/1/links/3", "passages/2", "witnesses/2", "documents/2", "points/2", "claims/1", "claims/2"]:
        expect_status(204, "DELETE", f"/cases/1/{entry}")


# Each duplicate has every passage. Witness 3 has every target, and is in turn neither of the pair,
# the one who is kept and the duplicate. The witness who is kept in the end was added last.
def check_merges():
    sql("update passage set witness_id = 4 where case_id = 1")
    sql("update target set document_id = null, first_page = null, last_page = null, witness_id = 3 where case_id = 1")
    for duplicate, kept in [(4, 5), (5, 3), (3, LINKS)]:
        started = time.monotonic()
        expect_status(200, "POST", f"/cases/1/witnesses/{duplicate}/merge", {"into_witness_id": kept})
        print(f"merge in {time.monotonic() - started:.2f} s")
    expect_findings(POINTS, "gaps")  # The kept witness is now barred, so no point has support.


def check_case():
    check_limits()
    check_motions()
    check_reports()  # This leaves every link on point 1.
    check_longest_losses()
    check_motions_on_one_document()  # This leaves every motion granted.
    check_lists()
    check_renames()
    check_rulings()
    check_small_edits()
    check_merges()
    check_deletions()


server = subprocess.Popen([os.environ["PROGRAM"]], env={**os.environ, "ADMIN_TOKEN": TOKEN})
try:
    wait_until_serving()
    sql("".join(f"alter table {table} set (autovacuum_enabled = false);" for table in TABLES))

    for statistics in sys.argv[1:] or ["stale"]:
        print(f"With {statistics} statistics")
        empty_database()
        if statistics == "stale":
            gather_statistics_on_older_cases()
        fill_case()
        if statistics == "fresh":
            gather_statistics()
        check_case()
finally:
    server.terminate()
    server.wait()
