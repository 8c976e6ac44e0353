#!/bin/sh
# Presses 911 and 988 in a real Chromium, with words unsent. A scene's tab doesn't follow such links.
PYTHONPATH="$(dirname "$0")/support" exec python3 -B - <<'END'
import tempfile
from chromium import Chromium, skip_if_missing
from server import call, running

skip_if_missing()

def followed(browser):
    browser.screen()  # so as to hear what has happened
    return {event["url"] for method in ["Page.windowOpen", "Page.frameStartedNavigating"] for event in browser.heard(method)}

with running() as (mia, invite), tempfile.TemporaryDirectory() as profile, Chromium(profile) as browser:
    id = call(mia, "mediations/open", topic="Noise", first_id=invite("ann")[1], second_id=invite("bo")[1])
    browser.sign_in("ann", f"/mediations/{id}")
    browser.type("Write to Coordinator", "half a thought")
    for number in ["911", "988"]:
        browser.click(number)
        browser.wait_for(f"a call to {number}", lambda: f"tel:{number}" in followed(browser))
        assert not browser.heard("Page.javascriptDialogOpening"), f"the browser asked before calling {number}"
        browser.send("Page.bringToFront")
        assert "Leave" not in browser.screen()
        assert browser.evaluate("document.querySelector('textarea').value") == "half a thought"

    # The words are still guarded afterward.
    browser.send("Page.reload")
    browser.wait_for("a question", lambda: browser.screen() and browser.heard("Page.javascriptDialogOpening"))
END
