// The openings that a family may book in.
import icons { Icon }
import ../../share/times { shortest_lesson }
import ../../src/family
import ../../src/makeups { Opening }
import ../../src/waiting
import ./booking_form { BookingForm }
import ./family_layout { FamilyLayout }
import ./offer_card { OfferCard }
import ./waiting_section { WaitingSection }
import ./wording

view OpeningsScreen(id: Text) at "/families/{id}/openings" in FamilyLayout {
  live summary = await Server.family.summary(id)
  live openings = await Server.makeups.offered(id)
  live in_line = await Server.waiting.of_family(id)
  live can_book = @summary.balance >= shortest_lesson and not @summary.pupils.is_empty()

  // This is a copy, so that another family's booking can't move the time that's being chosen.
  var chosen: Opening? = none

  <title>"Openings"</title>
  <header>
    <hgroup>
      <h1>"Openings"</h1>
      <p>
        "These are gaps that other families have left. You have "
        <strong>"{@summary.balance} minutes"</strong>
        " to spend."
      </p>
    </hgroup>
  </header>
  if @in_line.offer is some(listed) { <OfferCard listed={listed} summary={@summary}/> }
  if @openings.is_empty() {
    <p class="empty">
      "There are no openings just now. One appears here as soon as another family releases a lesson."
    </p>
  } else if @summary.balance < shortest_lesson {
    <p class="alert">
      <Icon name={icons.info}/>
      "A makeup takes at least {shortest_lesson} minutes. Release a lesson in time to earn them."
    </p>
  }
  <ul class="openings">
    for opening in @openings key "{opening.date} {opening.span.end}" {
      <li class="card">
        <h2>{wording.day(opening.date)}</h2>
        <p>{wording.span(opening.span)}</p>
        <div class="row">
          <span class="badge is-open">"{opening.span.minutes()} minutes"</span>
          <button
            class="end"
            disabled={not @can_book}
            aria-label="Book on {wording.day(opening.date)} from {wording.clock(opening.span.start)}"
            on.click={@chosen = opening}
          >
            "Book"
          </button>
        </div>
      </li>
    }
  </ul>
  if not @in_line.pupils.is_empty() { <WaitingSection pupils={@in_line.pupils}/> }
  if @chosen is some(opening) {
    <BookingForm opening={opening} summary={@summary} on.close={@chosen = none}/>
  }
}
