import test_tabs { css }
import server/scenarios { becomes_true, wait }
import ./cast { Cast }
import ./main { play }

with scenarios

test "a resident and the mediator talk, and the neighbor sees none of it" with test_tabs {
  play(() => {
    cast = Cast()
    (ann, bo, mia) = (cast.open(cast.ann), cast.open(cast.bo), cast.open(cast.mia))
    ann.type("Write to mia", "I can't sleep.")
    ann.click("Send to mia")
    expect becomes_true(5s, () => mia.is_visible("I can't sleep."))
    wait(1s)
    mia.type("Write to ann", "Tell me more.")
    mia.click("Send to ann")
    wait(5s)

    expect ann.texts(css(".message .words")) == ["I can't sleep.", "Tell me more."]
    expect ann.texts(css(".message .byline strong")) == ["You", "mia"]
    expect mia.texts(css(".message .byline strong")) == ["ann", "You"]
    expect bo.count(css(".message")) == 0
    expect not bo.received_text().contains("Tell me more")
  })
}

test "a resident can't write in their neighbor's thread" {
  play(() => {
    Cast { id, bo, ann_id, .. } = Cast()
    expect bo.send(Server.threads.write(id, ann_id, "Move out.")) fails e
      and e.message == "That isn't your conversation."
  })
}

test "a message is saved once, whatever the network does" with test_tabs {
  play(() => {
    cast = Cast()
    tab = cast.open(cast.ann)
    tab.type("Write to mia", "Hello?")
    tab.set_network(each(:lost_request(1), :lost_reply(1), :repeat(5s)))
    tab.click("Send to mia")
    wait(45s)
    expect tab.texts(css(".message .words")) == ["Hello?"] and tab.value("Write to mia") == ""
  })
}

test "unsent words aren't left on a shared computer" with test_tabs {
  play(() => {
    cast = Cast()
    tab = cast.open(cast.ann)
    tab.type("Write to mia", "nightmares")
    wait(10s)
    tab.reload()
    expect tab.value("Write to mia") == "" and not tab.screen().contains("nightmares")
  })
}

test "a full thread takes no more, but the neighbor's still does" {
  set_time_limit(2m)
  play(() => {
    Cast { id, ann, bo, ann_id, bo_id, .. } = Cast()
    for _ in 0..500 { ann.send(Server.threads.write(id, ann_id, "Again!")) }
    expect ann.send(Server.threads.write(id, ann_id, "Again!")) fails e
      and e.message.starts_with("This conversation is full.")
    bo.send(Server.threads.write(id, bo_id, "Hello."))
  })
}
