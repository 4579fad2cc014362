#!/bin/sh
# Gives the built server years' worth of the longest proposals, kills it, and reads them back.
# Then fills another server's memory, which no scene can do.
PYTHONPATH="$(dirname "$0")/helpers" exec python3 -B - "$PROGRAM" <<'END'
import sys, tempfile, urllib.error
from built_server import call, email, password, running

# Each of these characters takes four bytes.
wording, remark = {"title": "🦀" * 120, "body": "🦀" * 20_000}, "🦀" * 5_000

with tempfile.TemporaryDirectory() as folder:
    with running(folder):
        call("account/sign_in", email=email, password=password)
        chair = call("people/list")[0]["id"]
        call("roster/admit", id=chair, employer="independent")
        call("allowance/change", allowance={"was": 100, "now": 100_000})
        for _ in range(300):
            call("taking_part/post", wording=wording)
        for number in range(1, 251):
            call("taking_part/withdraw", number=number, reason=remark)
        for _ in range(100):
            call("taking_part/raise_concern", number=300, text=remark)

        # More than one request has the memory to read.
        for _ in range(7_000):
            call("taking_part/comment", number=299, text=remark)

        # This looks at every open proposal.
        new_job = {"was": "independent", "now": {"company": "🦀" * 60}}
        call("roster/record_employer", id=chair, employer=new_job)

    with running(folder):
        assert len(call("proposals/open")) == 50
        assert len(call("decisions/list")) == 250
        assert call("proposals/one", number=300)["wording"] == wording
        assert all("term_ends_at" in it for it in call("proposals/open"))
        concerns = call("discussion/thread", number=300)["concerns"]
        assert [concern["text"] for concern in concerns] == [remark] * 100
        assert call("discussion/thread", number=299)["may_raise_concern"]
        assert len(call("change_log/page", number=1)["entries"]) == 3

def fill_with_comments(number, text):
    for _ in range(20_000):
        try:
            call("taking_part/comment", number=number, text=text)
        except urllib.error.HTTPError as refusal:
            assert refusal.code == 507
            return
    sys.exit("The server didn't fill up.")

# A full store keeps a reserve for stopping a comment period, which only takes small changes.
# A chair may always use it, so Ann is demoted once she has admitted herself.
with tempfile.TemporaryDirectory() as folder:
    with running(folder, ADMIN_EMAIL="ann@example.com"):
        call("account/sign_in", email="ann@example.com", password=password)
        ann = call("people/list")[0]["id"]
        call("roster/admit", id=ann, employer="independent")
        call("allowance/change", allowance={"was": 100, "now": 100_000})
        for _ in range(3):
            number = call("taking_part/post", wording={"title": "Use tabs", "body": "Yes. " * 1_600})
            call("taking_part/endorse", seen=call("proposals/one", number=number)["ballot"])

    with running(folder, STET_MEMORY="128M"):
        call("account/sign_in", email=email, password=password)
        call("people/set_role", id=ann, role="member")
        call("account/sign_in", email="ann@example.com", password=password)
        fill_with_comments(1, remark)
        fill_with_comments(1, "+1")

        call("taking_part/raise_concern", number=1, text="No. " * 125)
        call("taking_part/take_back", number=2)
        call("taking_part/withdraw", number=3, reason="Never mind.")
        assert [it["progress"]["period"] for it in call("proposals/open")] == ["stopped"] * 2
END
