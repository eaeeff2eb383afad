// A time that's held for one of the family's pupils, with the buttons that answer it.
import calls
import widgets/toasts
import ../../src/family { Summary }
import ../../src/waiting { ListedOffer }
import ./parts { ShortNoticeWarning }
import ./wording

pub view OfferCard(listed: ListedOffer, summary: Summary) {
  live decision = calls.deciding_on(listed.offer)
  live day = wording.day(listed.offer.date)

  fn accept() {
    news = "Booked for {@day} at {wording.clock(listed.offer.span.start)}."
    await Server.waiting.accept(@decision.seen)
    toasts.show(news, kind: :success)
  }

  fn decline() {
    news = "{listed.pupil} is still waiting, but won't be offered {@day} again."
    await Server.waiting.decline(@decision.seen)
    toasts.show(news)
  }

  <aside class="card stack offer is-held" aria-label="Offer">
    <h2>"Held for {listed.pupil}: {@day}, {wording.span(listed.offer.span)}"</h2>
    <p>
      "Nothing is booked yet. It's held until {wording.moment(listed.deadline, summary.time_zone)}."
    </p>
    <p>{wording.cost(listed.offer.span.minutes(), summary.balance)}</p>
    if listed.is_short_notice { <ShortNoticeWarning/> }
    <div class="row">
      <button class="primary" on.click={await accept()}>"Book it"</button>
      <button on.click={await decline()}>"No thanks"</button>
    </div>
  </aside>
}
