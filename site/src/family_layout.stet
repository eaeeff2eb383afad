// Goes around one family's screens, which its parents and the teacher both use.
import icons { Icon }
import router
import ../../src/account
import ../../src/family
import ./layout { Shell }

pub view FamilyLayout(id: Text, children: view()) at "/families/{id}" in Shell {
  live me = await Server.account.me()
  live summary = await Server.family.summary(id)

  // A parent has these links in the bar at the top.
  if @me.is_teacher {
    <div class="family-bar row">
      <strong>"{@summary.name} family"</strong>
      <nav aria-label="Family" class="row">
        <FamilyLinks id={id}/>
        <a href="/families/{id}/people" aria-current={current("people")}>
          <Icon name={icons.users}/>"People"
        </a>
      </nav>
    </div>
  }
  children()
}

pub view FamilyLinks(id: Str) {
  <a href="/families/{id}" aria-current={current("")}><Icon name={icons.music}/>"Lessons"</a>
  <a href="/families/{id}/openings" aria-current={current("openings")}>
    <Icon name={icons.calendar_plus}/>"Openings"
  </a>
  <a href="/families/{id}/minutes" aria-current={current("minutes")}>
    <Icon name={icons.hourglass}/>"Minutes"
  </a>
}

fn current(screen: Str) -> Literal? {
  path = router.segments()
  if path.first() == "families" and (path.get(2) else "") == screen { "page" } else { none }
}
