import calls { Edit, Seen }
import test_tabs { css }
import server/scenarios { TestClient, becomes_true, wait }
import ./cast { Cast }
import ./helpers { invited }
import ./main { play }
import ./people
import ./relay

with scenarios

test "a resident and the mediator talk, and the neighbor sees none of it" with test_tabs {
  play(() => {
    cast = Cast()
    (ann, bo, mia) = (cast.open(cast.ann), cast.open(cast.bo), cast.open(cast.mia))
    ann.type("Write to mia", "I can't sleep.")
    ann.click("Send to mia")
    expect becomes_true(5s, () => mia.is_visible("I can't sleep."))
    wait(1s)
    mia.type("Write to ann", "Tell me more.")
    mia.click("Send to ann")
    wait(5s)

    expect ann.texts(css(".message .words")) == ["I can't sleep.", "Tell me more."]
    expect ann.texts(css(".message .byline strong")) == ["You", "mia"]
    expect mia.texts(css(".message .byline strong")) == ["ann", "You"]
    expect bo.count(css(".message")) == 0
    expect not bo.received_text().contains("Tell me more")
  })
}

test "a resident can't write in their neighbor's thread" {
  play(() => {
    Cast { id, bo, ann_id, .. } = Cast()
    expect bo.send(Server.threads.write(id, ann_id, "Move out.")) fails e
      and e.message == "That isn't your conversation."
  })
}

test "a message is saved once, whatever the network does" with test_tabs {
  play(() => {
    cast = Cast()
    tab = cast.open(cast.ann)
    tab.type("Write to mia", "Hello?")
    tab.set_network(each(:lost_request(1), :lost_reply(1), :repeat(5s)))
    tab.click("Send to mia")
    wait(45s)
    expect tab.texts(css(".message .words")) == ["Hello?"] and tab.value("Write to mia") == ""
  })
}

test "a full thread takes no more, but the neighbor's still does" {
  set_time_limit(2m)
  play(() => {
    Cast { id, ann, bo, ann_id, bo_id, .. } = Cast()
    for _ in 0..500 { ann.send(Server.threads.write(id, ann_id, "Again!")) }
    expect ann.send(Server.threads.write(id, ann_id, "Again!")) fails e
      and e.message.starts_with("This conversation is full.")
    bo.send(Server.threads.write(id, bo_id, "Hello."))
  })
}

test "a long thread folds its start, but nothing that's unread or on its way" with test_tabs {
  play(() => {
    cast = Cast()
    for number in 1..=8 {
      purpose: Purpose = if number == 3 { :pass_on } else { :keep_private }
      cast.ann.send(Server.threads.write(cast.id, cast.ann_id, "{number}", purpose))
    }

    expect cast.open(cast.mia).count(css(".message")) == 8
    expect cast.open(cast.ann).texts(css(".message .words")) == ["3", "4", "5", "6", "7", "8"]
    cast.ann.send(Server.relay.withdraw(cast.id, 3))
    tab = cast.open(cast.ann)
    expect tab.texts(css(".message .words")) == ["5", "6", "7", "8"]
    tab.click("Show 4 earlier messages")
    expect tab.count(css(".message")) == 8
  })
}

test "a thread doesn't fold until Ann has read that an early message was held back" with test_tabs {
  play(() => {
    cast = Cast()
    for number in 1..=8 {
      purpose: Purpose = if number == 2 { :pass_on } else { :keep_private }
      cast.ann.send(Server.threads.write(cast.id, cast.ann_id, "{number}", purpose))
    }

    cast.mia.send(Server.relay.hold(cast.id, cast.ann_id, 2, Seen.of(:needs_draft), "No."))
    tab = cast.open(cast.ann)
    wait(3s)
    expect tab.count(css(".message")) == 8
    tab.reload()
    expect tab.texts(css(".message .words")) == ["5", "6", "7", "8"]
    expect tab.is_visible("Show 4 earlier messages")
  })
}

test "the mediator's tab for each resident reads and writes just that resident's thread"
    with test_tabs {
  play(() => {
    cast = Cast()
    cast.mia.send(Server.threads.write(cast.id, cast.ann_id, "For Ann"))
    mia = cast.open(cast.mia)
    mia.type("Write to ann", "Half a thought")
    mia.click(css("[role=tab]", text: "bo"))
    expect not mia.is_visible("For Ann") and mia.value("Write to bo") == ""
    mia.type("Write to bo", "For Bo")
    mia.click("Send to bo")
    expect cast.open(cast.bo).texts(css(".message .words")) == ["For Bo"]
    expect cast.open(cast.ann).texts(css(".message .words")) == ["For Ann"]
    mia.click(css("[role=tab]", text: "ann"))
    expect mia.value("Write to ann") == "Half a thought"
  })
}

test "the mediator stays in a conversation, with her text, when its resident is renamed"
    with test_tabs {
  play(() => {
    (cast, (max, _)) = (Cast(), invited("max", :mediator))
    mia = cast.open(cast.mia)
    mia.type("Write to ann", "About what you told me")
    _ = max.send(Server.people.rename(cast.ann_id, Edit.of("ann", "zoe")))
    wait(3s)
    expect mia.texts(css("[role=tab][aria-selected=true]")) == ["zoe"]
    expect mia.value("Write to zoe") == "About what you told me" and mia.is_focused("Write to zoe")
    mia.click("Send to zoe")
    expect cast.open(cast.ann).texts(css(".message .words")) == ["About what you told me"]
    expect cast.open(cast.bo).count(css(".message")) == 0
  })
}

test "whoever is renamed to whatever, the mediator reads and writes in the conversation that she chose"
    with test_tabs {
  set_time_limit(2m)
  play(() => {
    Cast { id, mia, ann, bo, ann_id, bo_id, .. } = Cast()
    residents: [(TestClient, Text, Text)] = [(ann, ann_id, "ann"), (bo, bo_id, "bo")]
    (chosen, chosen_id, chosen_name) = residents[each(0..2)]
    chosen.send(Server.threads.write(id, chosen_id, "Between us."))

    // A card leads to whoever has written, and the bare address to whoever is first.
    tab = mia.open_tab("/")
    if each(true, false) {
      tab.click("Noise")
    } else {
      tab.visit("/mediations/{id}")
      if chosen_id == bo_id { tab.click(css("[role=tab]:nth-child(2)")) }
    }

    expect tab.is_visible("Write to {chosen_name}")
    (_, renamed_id, old_name) = residents[each(0..2)]
    _ = mia.send(Server.people.rename(renamed_id, Edit.of(old_name, each("al", "ann", "zoe"))))
    wait(3s)
    if each(false, true) { tab.reload() }
    expect tab.texts(css(".message .words")) == ["Between us."]
    tab.type(css(".panel:not([hidden]) textarea"), "I see.")
    tab.click(css(".panel:not([hidden]) .composer button"))
    for thread in mia.send(Server.threads.list(id)) {
      expect thread.entries.size == if thread.resident.id == chosen_id { 2 } else { 0 }
    }
  })
}
