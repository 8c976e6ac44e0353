// Asking for a mediator, as a resident sees it and as the staff do.
import calls
import widgets/dialog
import ../../src/requests { Request }
import ./new_mediation { NewMediation }
import ./parts { Byline }
import ./unsent { WritingDialog }

pub view AskForHelp(on.close) {
  <WritingDialog label="Ask the staff for a mediator" form_id="ask" on.close={on.close()}>
    <h2>"Trouble with a neighbor?"</h2>
    <p>
      "Any of the staff mediators can read this, and one will be in touch. No other resident sees it. If your neighbor is on the staff, they may see it, so speak to someone you trust instead."
    </p>
    <form
      id="ask"
      autocomplete="off"
      on.submit={
        await Server.requests.ask(form)
        on.close()
      }
    >
      <label>
        "Who is it with, and what is it about?" <textarea name="text" required></textarea>
      </label>
      <footer>
        <button type="button" on.click={on.close()}>"Cancel"</button>
        <button class="primary">"Send to the staff"</button>
      </footer>
    </form>
  </WritingDialog>
}

pub view OwnRequest(request: Request) {
  <article class="card request">
    <h2>"You've asked for a mediator"</h2>
    <p class="words">{request.text}</p>
    <div class="row">
      <span class="status">"Waiting for the staff"</span>
      <button class="end" on.click={await Server.requests.take_back()}>"Take it back"</button>
    </div>
  </article>
}

pub view RequestQueue() {
  live queue = Server.requests.list()

  if @queue is some(listed) and not listed.is_empty() {
    <section>
      <h2>"Asking for a mediator"</h2>
      <div class="stack">
        for request in listed { <RequestCard request={request}/> }
      </div>
    </section>
  }
}

view RequestCard(request: Request) {
  live decision = calls.deciding_on(request)
  var is_opening = false

  fn mark_handled() {
    detail = "The request will be deleted, so speak with {request.resident} first."
    if await dialog.confirm("Is this handled?", detail: detail, accept: "Yes, it's handled") {
      await Server.requests.mark_handled(@decision.seen)
    }
  }

  <article class="card request">
    <Byline name={request.resident} is_mine={false} at={request.asked_at}/>
    <p class="words">{request.text}</p>
    <div class="row">
      <button on.click={@is_opening = true}>"Take this up"</button>
      <button class="ghost" on.click={await mark_handled()}>"Mark as handled"</button>
    </div>
  </article>
  if @is_opening {
    <NewMediation request={request} on.close={@is_opening = false}/>
  }
}
