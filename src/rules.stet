// What each rule in `State.rules` means. Each function compares the State before a change with the
// State after it. `all_changes` passes none for a row that didn't exist, or no longer does.
part of state

// Neighbors see each other's names, so a resident who could set their own could send a message in
// it. The server names the first coordinator itself.
fn staff_set_names(before: State, after: State, tx: saved_state.Tx) -> Bool {
  after.names.all_changes(before.names, (id, old_name, _) => {
    tx.role >= Role.mediator.rank() or (old_name is none and id == tx.user_id)
  })
}

// ## Mediations

fn staff_open(before: State, after: State, tx: saved_state.Tx) -> Bool {
  after.mediations.all_changes(before.mediations, (_, was, now) => {
    was is not none or (tx.role >= Role.mediator.rank() and now?.mediator_id == tx.user_id)
  })
}

fn residents_stay(before: State, after: State) -> Bool {
  after.mediations.all_changes(before.mediations, (_, was, now) => {
    was is none or (now?.first_id == was?.first_id and now?.second_id == was?.second_id)
  })
}
