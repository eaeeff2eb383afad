// A parent's last email about a lesson is true, however slow the relay is.
import server/scenarios { wait }
import ./main { play }
import ./relay { Relay, Stage }
import ./spring_term

with scenarios

const is_canceled = "Your piano lesson on Tue, Mar 9 at 3:30 PM is canceled"
const is_on = "Your piano lesson on Tue, Mar 9 at 3:30 PM is back on"

test "an Undo's email doesn't overtake a Cancel's that has stalled" {
  play(() => {
    cast = spring_term.begin()
    var relay = Relay()
    cast.cancel(cast.bo, 9)
    stalled = relay.hold(Stage.all[each(0..3)]) else never
    wait(3s)
    cast.undo(cast.bo, 9)
    relay.work(until_quiet_for: 7s)
    relay.accept(stalled)
    relay.work()
    expect relay.mail_to("bo") == [is_canceled, is_on]
  })
}

test "a Cancel's email doesn't overtake an Undo's that has stalled" {
  play(() => {
    cast = spring_term.begin()
    var relay = Relay()
    cast.cancel(cast.bo, 9)
    relay.work()
    cast.undo(cast.bo, 9)
    stalled = relay.hold(Stage.all[each(0..3)]) else never
    wait(3s)
    cast.cancel(cast.bo, 9)
    relay.work(until_quiet_for: 7s)
    relay.accept(stalled)
    relay.work()
    expect relay.mail_to("bo") == [is_canceled, is_on, is_canceled]
  })
}
