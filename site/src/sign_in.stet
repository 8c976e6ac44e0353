// Signing in, which loads the page afresh at the same address.
import icons { Icon }
import notices { Notices }
import ../../share/sessions
import ../../src/account
import ./layout { CrisisLine, Field }

// What a visitor sees, whichever address they open.
pub view Welcome() {
  <main class="welcome">
    <div class="stack">
      <p class="wordmark"><Icon name={icons.messages_square}/>"Go-Between"</p>
      <h1>"Work it out with a neighbor, with someone in the middle."</h1>
    </div>
    <SignInForm/>
    <HowItWorks/>
  </main>
  <CrisisLine/>
}

pub view HowItWorks() {
  <ol class="steps">
    <li>
      <strong>"Say it your way"</strong>
      "Write freely to a staff mediator. Your neighbor never sees those words."
    </li>
    <li>
      <strong>"Approve what crosses over"</strong>
      "The mediator drafts a calmer version. It goes nowhere until you say so."
    </li>
    <li>
      <strong>"Agree on terms"</strong>
      "You each answer in private. What you both accept becomes your agreement."
    </li>
  </ol>
}

view SignInForm() {
  <div class="card stack sign-in">
    <h2>"Welcome"</h2>
    <form on.submit={await Server.account.sign_in(form)}>
      <Field label="Email" name="email" type="email" required autocomplete="username"/>
      <Field
        label="Password"
        name="password"
        type="password"
        required
        autocomplete="current-password"
      />
      <button class="primary">"Sign in"</button>
      // This loads a new page, so that SignInAgain doesn't stay over it.
      <a href="/forgot-password" rel="external">"Forgot your password?"</a>
      <Notices/>
    </form>
    <small class="muted">
      "You'll be signed out after {sessions.idle_minutes} minutes without using Go-Between."
    </small>
    <small class="muted">"No account yet? Ask the housing staff to invite you."</small>
  </div>
}

// For a session that ends while a screen is open. The same member signs in with no reload.
pub view SignInAgain() {
  // Escape does nothing, since there's no screen to go back to, and a few would close the dialog
  // behind this one.
  <dialog
    aria-label="Sign in again"
    class="sign-in-again"
    on.cancel={}
    on.keydown.escape.prevent={}
  >
    <SignInForm/>

    // This follows the form so that it doesn't get the focus, where a typed space would press it.
    <div class="row">
      <p>"Your session has ended."</p>
      <button class="end" on.click={Nav.reload()}>"Start over"</button>
    </div>

    // The hidden screen's notices may quote unsent words, and any that nothing draws show anyway.
    for status in [false, true] {
      <Notices status={status} class="sr-only">
        view show(_) { "Please sign in." }
      </Notices>
    }
  </dialog>
}
