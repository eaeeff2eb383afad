// An email about a lesson isn't lost while it could still help.
import server/scenarios { checkpoint, set_peer, wait }
import ./lesson_mail { mail_to }
import ./main { play }
import ./relay { Relay, Stage }
import ./spring_term

with scenarios

const mailbox_full = "552 5.2.2 Mailbox full"
const is_canceled = "Your piano lesson on Tue, Mar 23 at 3:00 PM is canceled"

test "a cancellation's email outlasts an outage of 74 hours" {
  play(() => {
    cast = spring_term.begin()
    wait(20s)
    set_peer("smtp", :down)
    since = checkpoint()
    cast.cancel(cast.ann, 23)
    wait(74h)
    set_peer("smtp", :ok)
    wait(1h)
    expect mail_to("ann", since) == ["{is_canceled}. Its 30 minutes are in your makeup balance."]
  })
}

test "it arrives within an hour of a full mailbox" {
  play(() => {
    cast = spring_term.begin()
    var relay = Relay()
    cast.cancel(cast.ann, 23)
    (relay.hold(Stage.all[each(0..3)]) else never).answer(mailbox_full)
    relay.work(until_quiet_for: 30m)
    expect relay.mail_to("ann") == [is_canceled]
  })
}
