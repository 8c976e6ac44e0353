#!/bin/sh
# Fills both of a mediation's threads with the longest messages on the built server, and checks that
# each person still gets just their own. It then does the same with a follow-up's reports, which both
# residents send at once, past their limit.
PYTHONPATH="$(dirname "$0")/support" exec python3 -B - <<'END'
import concurrent.futures
from mediation import agree, close
from server import call, running

def fill_reports(mia, residents, id):
    wordings = [chr(0x1F600 + index) * 300 for index in range(50)]
    agree(mia, residents, id, wordings)
    close(mia, id, check_in_days=90)

    def is_taken(cookie, index):
        try:
            call(cookie, "reports/add", id=id, term_number=index % 50 + 1, wording=wordings[index % 50],
                 verdict="not_working", note=residents[cookie] * 1000)
        except AssertionError as refusal:
            assert "made 500 reports" in str(refusal), refusal
            return False
        return True

    with concurrent.futures.ThreadPoolExecutor(8) as pool:
        sent = [(cookie, pool.submit(is_taken, cookie, index)) for index in range(510) for cookie in residents]

    def notes(cookie):
        listed = call(cookie, "reports/list", id=id)
        latest = [standing["latest"] for term in listed["terms"] for standing in term["standings"]]
        return [report["note"] for report in latest + listed["earlier"]]

    for cookie, letter in residents.items():
        assert sum(reply.result() for sender, reply in sent if sender == cookie) == 500
        assert notes(cookie) == [letter * 1000] * 500

    assert len(notes(mia)) == 1000
    counts = call(mia, "mediations/one", id=id)["waiting"]["follow_up"]
    assert (counts["inbox"]["unread"], counts["not_working"]) == (1000, 50)

with running() as (mia, invite):
    (ann, ann_id), (bo, bo_id) = invite("ann"), invite("bo")
    id = call(mia, "mediations/open", topic="Noise", first_id=ann_id, second_id=bo_id)
    for cookie, resident_id, text in [(ann, ann_id, "😠" * 4000), (bo, bo_id, "😡" * 4000)]:
        for _ in range(500):
            call(cookie, "threads/write", id=id, resident_id=resident_id, text=text, purpose="pass_on")
        [thread] = call(cookie, "threads/list", id=id)
        assert [entry["text"] for entry in thread["entries"]] == [text] * 500

    assert [len(thread["entries"]) for thread in call(mia, "threads/list", id=id)] == [500, 500]
    [overview] = call(mia, "mediations/mine")
    assert [thread["drafts"] for thread in overview["waiting"]["threads"]] == [500, 500]
    fill_reports(mia, {ann: "😠", bo: "😡"}, id)
END
