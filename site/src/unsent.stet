// Asks before unsent words are lost, since typing isn't stored on the device.
//
// The browser's pop-up would stop the page's clock, and so keep it from locking. So each question
// is a dialog of the page's own, apart from the one at a reload or on closing the tab.
import form_state
import router
import widgets/dialog
import ./presence

const leaving_question = "What you've written hasn't been sent. Leave and lose it?"

// The forms that people write in. One that has gone counts as having nothing in it.
var form_ids = Set<Text>()
live has_words = @form_ids.any(id => form_state.is_dirty(id))
var is_signing_out = false

// Goes in each form that people write in, so that the questions below know of its words.
pub view TrackUnsent(form_id: Str) {
  task list_form {
    restart on form_id

    @form_ids.add(form_id)
  }
}

// Goes once round the screens, and asks for all of their forms. Once the page is locked, the
// question would tell whoever is there that something was written.
pub view LeavingQuestion() {
  live is_guarding = @has_words and not presence.is_locked and not @is_signing_out
  live leaving = router.hold_before_leaving(@is_guarding, leaving_question)

  if @leaving.is_held {
    <AskToLeave on.answer={if value { @leaving.go_on() } else { @leaving.cancel() }}/>
  }
}

pub view SignOutButton() {
  var is_asking = false

  fn sign_out() {
    // The router would ask in the browser's pop-up, if it were still guarding.
    @is_signing_out = true
    await next_draw()
    Server.sign_out("/")
  }

  <button class="small" on.click={if @has_words { @is_asking = true } else { await sign_out() }}>
    "Sign out"
  </button>
  if @is_asking {
    <AskToLeave
      on.answer={
        @is_asking = false
        if value { await sign_out() }
      }
    />
  }
}

view AskToLeave(on.answer: Bool) {
  <Question text={leaving_question} no="Stay" yes="Leave and lose it" on.answer={on.answer(value)}/>
}

// A dialog whose form people write in. If anything is entered there, Escape or a click beside it
// asks before it closes. An alert takes no notice of such a click.
pub view WritingDialog(
  label: Str,
  form_id: Str,
  is_alert: Bool = false,
  children: view(),
  on.close,
) {
  var is_asking = false

  fn dismiss() {
    if form_state.is_dirty(form_id) { @is_asking = true } else { on.close() }
  }

  <TrackUnsent form_id={form_id}/>
  if is_alert {
    <dialog.AlertDialog aria-label={label} on.close={dismiss()}>children()</dialog.AlertDialog>
  } else {
    <dialog.Dialog aria-label={label} on.close={dismiss()}>children()</dialog.Dialog>
  }
  if @is_asking {
    <Question
      text="What you've written hasn't been sent. Close and lose it?"
      no="Keep writing"
      yes="Close and lose it"
      on.answer={if value { on.close() } else { @is_asking = false }}
    />
  }
}

view Question(text: Str, no: Str, yes: Str, on.answer: Bool) {
  // Whoever was asked has walked away.
  task withdraw {
    run while presence.is_locked

    on.answer(false)
  }

  // Left to the browser, a few Escapes in a row would go to the dialog behind this one too.
  <dialog.AlertDialog
    aria-label={text}
    on.close={on.answer(false)}
    on.keydown.escape.prevent={on.answer(false)}
  >
    <h2>{text}</h2>
    <footer>
      <button autofocus on.click={on.answer(false)}>{no}</button>
      <button class="danger" on.click={on.answer(true)}>{yes}</button>
    </footer>
  </dialog.AlertDialog>
}
