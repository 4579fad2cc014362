#!/bin/sh
# Gives one comment more earlier words than a request has the memory to read, kills the built
# server, and reads them all back.
PYTHONPATH="$(dirname "$0")/helpers" exec python3 -B - "$PROGRAM" <<'END'
import tempfile
from built_server import call, email, password, running

count = 7_000


def version(number):
    return f"{number:04}" + "🦀" * 4_996


with tempfile.TemporaryDirectory() as folder:
    with running(folder):
        call("account/sign_in", email=email, password=password)
        call("roster/admit", id=call("people/list")[0]["id"], employer="independent")
        call("allowance/change", allowance={"was": 100, "now": 100_000})
        call("taking_part/post", wording={"title": "Use tabs", "body": "Everywhere."})
        call("taking_part/comment", number=1, text=version(0))
        for done in range(count):
            change = {"was": version(done), "now": version(done + 1)}
            call("taking_part/correct", number=1, position=1, change=change)

    with running(folder):
        oldest = call("discussion/thread", number=1, pages_back=count)["entries"]
        assert oldest[1]["deed"] == {"commented": version(count)}
        assert call("discussion/words", number=1, position=1) == version(count)
        for page in range(count // 50):
            shown = call("discussion/earlier_words", number=1, position=1, page=page + 1)
            expected = [version(50 * page + offset) for offset in range(50)]
            assert [it["words"] for it in shown["versions"]] == expected
END
