import server/scenarios { Checkpoint, checkpoint, wait }
import ./borrowing { asks, class_with_sling }
import ./item { day }
import ./main { play }

with scenarios

fn mails_to(name: Str, since: Checkpoint) -> Int {
  wait(20s)
  since.outgoing_calls("MAIL {name}@example.com").size
}

test "asking over and over doesn't fill the holder's mailbox" {
  play(() => {
    (_, bo, _, id) = class_with_sling()
    since = checkpoint()
    for number in 1..=120 { asks(bo, id, day(6, 1), "Try {number}") }
    expect mails_to("Ann", since) == 100
  })
}
