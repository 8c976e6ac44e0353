#!/bin/sh
# Has Ann and Mia type in each of the app's boxes in a real Chromium, sign out and close it, and then
# searches every file of its profile for their words. Each visit has a browser of its own, so that
# they can all wait at once.
PYTHONPATH="$(dirname "$0")/support" exec python3 -B - <<'END'
import concurrent.futures, pathlib, tempfile, time
from chromium import Chromium, skip_if_missing
from mediation import agree, close
from server import call, running

skip_if_missing()
typed = []

# Chromium saves what's in a page's boxes a few seconds after it changes.
def write(browser, boxes, then=None):
    for label, words in boxes.items():
        browser.type(label, words)
        typed.append(words)
    time.sleep(6)
    if then:
        browser.click(then)

def ann_confides(browser):
    browser.sign_in("ann", f"/mediations/{id}")
    browser.click("Keep this between us")
    write(browser, {"Write to Coordinator": "I am afraid of Bo"}, "Send to Coordinator")
    browser.wait_for_text("Not to be passed on")
    write(browser, {"Write to Coordinator": "half a thought"}, "Home")
    browser.click("Leave and lose it")
    browser.wait_for_text("Your mediations")

def ann_objects(browser):
    browser.sign_in("ann", f"/mediations/{id}?part=terms")
    browser.click("Decline, term 1")
    write(browser, {"What would work better? (optional)": "He never keeps his word"}, "Decline this term")
    browser.wait_for_text("You declined")
    browser.visit(f"/mediations/{id}")
    browser.click("Ask for changes")
    write(browser, {"What should be different?": "That is far too soft"}, "Ask for a new draft")
    browser.wait_for_text("Waiting for a new draft")

def ann_reports_and_asks(browser):
    browser.sign_in("ann", f"/mediations/{followed_id}?part=follow_up")
    browser.click("Report on term 1")
    browser.click("Not working")
    write(browser, {"Note (optional)": "Still loud at midnight"}, "Send report")
    browser.click("Home")
    browser.click("Ask for a mediator")
    write(browser, {"Who is it with, and what is it about?": "Bo and his TV"}, "Send to the staff")
    browser.wait_for_text("Waiting for the staff")

def mia_writes(browser):
    browser.sign_in("mia", f"/mediations/{id}?resident={bo_id}")
    browser.click("Write a draft")
    write(browser, {"A calmer version, for ann to read": "Could we talk it over",
                    "Write to bo": "About your relapse"}, "Ask for approval")
    browser.click("Send to bo")
    browser.click("Hold back")
    write(browser, {"Tell bo why you won't carry this": "It reads as a threat"}, "Hold it back for good")
    browser.wait_for_text("Held back")

def mia_proposes(browser):
    browser.sign_in("mia", "/")
    browser.click("New mediation")
    for label, name in [("One resident", "ann"), ("The other resident", "bo")]:
        browser.type(label, name)
        browser.click(f"{name} ({name}@example.com)")
        typed.append(f"{name} ({name}@example.com)")
    write(browser, {"Topic": "Drinking in the hall"}, "Open mediation")
    browser.click("Terms")
    write(browser, {"Propose a term": "No bottles by the door"}, "Propose to both")
    browser.click("Reword term 1")
    write(browser, {"New wording": "and no cans either"}, "Save and ask again")
    browser.wait_for_text("This was reworded")

def mia_invites(browser):
    browser.sign_in("mia", "/people")
    browser.click("Invite someone")
    write(browser, {"Their name": "Gus Halloran", "Their email": "halloran@example.com"}, "Invite")
    browser.click("Change halloran@example.com")
    browser.click("Rename")
    write(browser, {"New name": "Gustav Senior"}, "Save")

def mia_searches(browser):
    browser.sign_in("mia", "/people")
    write(browser, {"Search": "Wilhelmina Ortiz"}, "All mediations")
    browser.wait_for_text("You can see who is in each one")
    write(browser, {"Search": "the stolen medication"})

def visit(steps, folder):
    with Chromium(f"{folder}/{steps.__name__}") as browser:
        steps(browser)
        browser.click("Sign out")
        browser.wait_for_text("Forgot your password?")

def files_with(words, files):
    forms = [words.encode(encoding) for encoding in ["utf-8", "utf-16-le", "utf-16-be"]]
    return [name for name, contents in files.items() if any(form in contents for form in forms)]

with running() as (mia, invite), tempfile.TemporaryDirectory() as folder:
    (ann, ann_id), (bo, bo_id) = invite("ann"), invite("bo")
    id, followed_id = [call(mia, "mediations/open", topic="Noise", first_id=ann_id, second_id=bo_id) for _ in range(2)]
    call(mia, "terms/propose", id=id, wording="Quiet after ten")
    for cookie, resident_id in [(ann, ann_id), (bo, bo_id)]:
        call(cookie, "threads/write", id=id, resident_id=resident_id, text="Shut up!", purpose="pass_on")
    call(mia, "relay/draft", id=id, sender_id=ann_id, number=1, seen="needs_draft", wording="Quieter, please.")
    agree(mia, [ann, bo], followed_id, ["Quiet after ten"])
    close(mia, followed_id, check_in_days=14)

    visits = [ann_confides, ann_objects, ann_reports_and_asks, mia_writes, mia_proposes, mia_invites, mia_searches]
    with concurrent.futures.ThreadPoolExecutor(len(visits)) as pool:
        list(pool.map(lambda steps: visit(steps, folder), visits))

    files = {str(path.relative_to(folder)): path.read_bytes() for path in pathlib.Path(folder).rglob("*") if path.is_file()}
    assert any("/Sessions/" in path for path in files_with(id, files)), "Chromium saved no session to search"
    left = {words: paths for words in typed if (paths := files_with(words, files))}
    assert not left, "left on the disk:\n" + "\n".join(f"{words}: {paths}" for words, paths in left.items())
END
