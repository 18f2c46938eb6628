#!/usr/bin/env python3
"""Fills a case to its limits with the longest names, and asks the built server for every report."""
import json
import os
import subprocess
import time
import urllib.error
import urllib.request

TOKEN = "the-admin-token-for-this-script"
CLAIMS, POINTS, LINKS = 200, 2_000, 20_000


def call(method, path, body=None, accept="application/json"):
    data = None if body is None else json.dumps(body).encode()
    headers = {"authorization": f"Bearer {TOKEN}", "content-type": "application/json", "accept": accept}
    request = urllib.request.Request(os.environ["URL"] + path, data, headers, method=method)
    try:
        with urllib.request.urlopen(request, timeout=60) as reply:
            return reply.status, reply.read().decode()
    except urllib.error.HTTPError as refusal:
        return refusal.code, refusal.read().decode()


def expect_status(wanted, method, path, body=None):
    status, text = call(method, path, body)
    assert status == wanted, (method, path, status, text[:200])


def sql(statements):
    command = ["psql", "-q", "-v", "ON_ERROR_STOP=1", os.environ["DATABASE_URL"]]
    subprocess.run(command, input=statements.encode(), check=True)


def wait_until_serving():
    for _ in range(300):
        try:
            if call("GET", "/healthz")[0] == 200:
                return
        except OSError:
            pass
        time.sleep(0.1)
    raise SystemExit("the server didn't start")


# This goes straight to the database, since so many requests would take minutes. Each name is 200
# characters of up to four bytes, and each link has a witness and a document of its own.
def fill_case():
    name = r"rpad(n::text, 200, U&'\+020000'), n::text"
    sql(f"""
        insert into claim (case_id, title, name_key) select 1, {name} from generate_series(1, {CLAIMS}) n;
        insert into point (case_id, claim_id, sources_wanted, text, name_key)
          select 1, n % {CLAIMS} + 1, 10, {name} from generate_series(1, {POINTS}) n;
        insert into witness (case_id, name, name_key) select 1, {name} from generate_series(1, {LINKS}) n;
        insert into document (case_id, title, name_key) select 1, {name} from generate_series(1, {LINKS}) n;
        insert into passage (case_id, document_id, witness_id, first_page, last_page, text)
          select 1, n, n, 2 * n, 2 * n, 'I saw it.' from generate_series(1, {LINKS}) n;
        insert into link (case_id, point_id, passage_id, stance)
          select 1, n % {POINTS} + 1, n, 'supports' from generate_series(1, {LINKS}) n;
        """)


def expect_findings(count, report):
    for accept in ["text/plain", "application/json"]:
        started = time.monotonic()
        status, text = call("GET", f"/cases/1/{report}", accept=accept)
        print(f"{report} as {accept}: {len(text):,} characters in {time.monotonic() - started:.2f} s")
        assert status == 200, (report, status, text[:200])
        if accept == "text/plain":
            opening, *findings = text.splitlines()
        else:
            answer = json.loads(text)
            opening, findings = answer["opening"], answer["findings"]
        assert opening.startswith(f"{count} finding") and len(findings) == count, (report, opening)


def check_limits():
    expect_status(409, "POST", "/cases/1/claims", {"title": "One more"})
    expect_status(409, "POST", "/cases/1/claims/1/points", {"text": "One more", "sources_wanted": 1})
    expect_status(409, "PUT", "/cases/1/points/1/links/1", {"stance": "supports"})
    expect_status(204, "PUT", "/cases/1/points/2/links/1", {"stance": "supports"})  # It's there already.

    passage = {"witness_id": 1, "first_page": 999_999_999, "text": "\U00020000" * 10_000}
    expect_status(201, "POST", "/cases/1/documents/1/passages", passage)
    expect_status(201, "POST", "/cases/1/witnesses", {"name": "\U00020000" * 200})
    expect_status(201, "POST", "/cases/1/witnesses", {"name": "\U00020000." * 100})
    expect_status(409, "POST", "/cases/1/witnesses", {"name": "\U00020000" * 100})
    expect_status(400, "POST", "/cases/1/witnesses", {"name": "a" * 201})


def check_renames():
    longest, respelled = "\U00020001 " * 100, "\U00020001" * 100
    for entries, field, rest in [
        ("witnesses", "name", {}),
        ("documents", "title", {}),
        ("claims", "title", {}),
        ("points", "text", {"sources_wanted": 10}),
    ]:
        other = CLAIMS + 1 if entries == "points" else 2  # It's in the same list as entry 1.
        expect_status(200, "PUT", f"/cases/1/{entries}/1", {field: longest, **rest})
        expect_status(409, "PUT", f"/cases/1/{entries}/{other}", {field: respelled, **rest})


def check_reports():
    expect_findings(0, "gaps")
    expect_findings(POINTS, "chart")
    expect_findings(2, "documents/1/if-excluded")

    # This makes the most findings: one for each link, and one for each point.
    sql("update link set stance = 'contradicts'")
    expect_findings(LINKS + POINTS, "gaps")
    expect_findings(LINKS + POINTS, "chart")

    # This makes the longest finding, which cites every document.
    sql("update link set stance = 'supports', point_id = 1; update passage set witness_id = 1")
    expect_findings(POINTS + 1, "gaps")
    expect_findings(0, "documents/1/if-excluded")


server = subprocess.Popen([os.environ["PROGRAM"]], env={**os.environ, "ADMIN_TOKEN": TOKEN})
try:
    wait_until_serving()
    expect_status(201, "POST", "/cases", {"title": "Lee v Acme"})
    fill_case()
    check_limits()
    check_reports()
    check_renames()
finally:
    server.terminate()
    server.wait()
