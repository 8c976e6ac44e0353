"""Takes a mediation on the built server through the steps that several scripts need."""
from server import call

def agree(mediator, residents, id, wordings):
    """Proposes a mediation's first terms, and has both residents accept each."""
    for number, wording in enumerate(wordings, 1):
        call(mediator, "terms/propose", id=id, wording=wording)
        seen = {"proposal": {"number": number, "wording": wording, "revision": 1}, "choice": None}
        for resident in residents:
            call(resident, "terms/answer", id=id, seen=seen, choice="accepted")

def close(mediator, id, check_in_days):
    """Closes it from a screen that's up to date."""
    sizes = {thread["resident"]["id"]: len(thread["entries"]) for thread in call(mediator, "threads/list", id=id)}
    call(mediator, "mediations/close", id=id, seen=call(mediator, "agreement/terms", id=id), thread_sizes=sizes,
         check_in_days=check_in_days)
