type Kind = received | sent | held | waiting | dropped

fn thread_of(kinds: [Kind]) -> List<Entry> {
  List.filled_by(kinds.size, index => Entry {
    number: index + 1,
    author: "",
    is_mine: kinds[index] is :sent | :held | :waiting,
    is_from_resident: true,
    text: "",
    written_at: Moment.epoch(),
    stage: match kinds[index] {
      :received | :sent => :private
      :held => :held("No.")
      :waiting => :needs_draft
      :dropped => :withdrawn
    },
  })
}

// A message has to show if it's one of the last four or on its way, if fewer than `unread` were
// received after it, or if it's held and anything is unread.
test "a thread folds all that comes before the first message that has to show" (kinds: List<Kind>) {
  unread = each(0..5)
  var folded = 0
  for index, kind in kinds {
    received_after = kinds[index + 1..].count(it => it is :received)
    has_to_show = index >= kinds.size - 4
      or kind is :waiting
      or received_after < unread
      or (kind is :held and unread > 0)
    if has_to_show { break }
    folded += 1
  }

  expect count_to_fold(thread_of(kinds), unread) == folded
}
