// One shift in the list, with what its reader can do next.
import icons { Icon }
import router
import widgets/menus
import ../../share/yard { Depth }
import ../../src/drafts
import ../../src/shifts { Listed }

pub view ShiftCard(shift: Listed) {
  live heading = shift.heading

  <article class="card">
    <div class="top">
      <Thumbnail depths={shift.depths}/>
      <div>
        <h3>{@heading.title}</h3>
        <small class="facts muted">
          "{shift.depths.size} lanes · {shift.pallets.with_noun("pallet", "pallets")} · by {@heading.author}"
        </small>
      </div>
      <MoreMenu shift={shift}/>
    </div>
    <p class="muted">{@heading.briefing}</p>
    <div class="row">
      if @heading.status is :draft { <span class="badge warning">"Draft"</span> }
      if @heading.status is :closed {
        <span class="badge">
          if shift.is_closed_by_admin { "Closed by an admin" } else { "Closed" }
        </span>
      }
      if shift.rank == 1 { <Icon name={icons.trophy} class="warning"/> }
      <span class="outcome">{outcome(shift)}</span>
      <NextLink shift={shift}/>
    </div>
  </article>
}

fn outcome(shift: Listed) -> Text {
  if shift.heading.status is :draft { return "Not published" }
  match (shift.ranked_runs, shift.rank, shift.extra_moves) {
    (some(runs), some(rank), some(extra)) => "Rank {rank} of {runs} · {extra} extra moves"
    (some(runs), _, _) => runs.with_noun("ranked run", "ranked runs")
    else => if shift.placed == 0 { "Not begun" } else { "{shift.placed} of {shift.pallets} placed" }
  }
}

view NextLink(shift: Listed) {
  id = shift.heading.id

  if shift.heading.status is :draft {
    <a class="button end" href="/shifts/{id}/edit">"Edit"</a>
  } else if shift.ranked_runs is not none {
    <a class="button end" href="/shifts/{id}/review">"Review"</a>
  } else if shift.placed > 0 {
    <a class="button primary end" href="/shifts/{id}">"Continue"</a>
  } else if shift.heading.status is :open {
    <a class="button primary end" href="/shifts/{id}">"Play"</a>
  }
}

view MoreMenu(shift: Listed) {
  live id = shift.heading.id
  live is_open = shift.heading.status is :open
  live may_try =
    shift.heading.is_mine and (@is_open or shift.placed > 0) and shift.extra_moves is none
  live may_switch = if @is_open { shift.may_close } else { shift.may_reopen }

  if not (@may_try or shift.may_copy or @may_switch) { return }
  <menus.Menu aria-label="More for {shift.heading.title}" class="ghost icon">
    view label() { <Icon name={icons.ellipsis}/> }
    if @may_try {
      <menus.MenuLink href="/shifts/{@id}">"Try it yourself"</menus.MenuLink>
    }
    if shift.may_copy {
      <menus.MenuItem on.click={copy_to_draft(@id)}>"Copy to a new draft"</menus.MenuItem>
    }
    if @may_switch {
      <menus.MenuItem on.click={await Server.shifts.set_open(@id, not @is_open)}>
        if @is_open { "Close the shift" } else { "Reopen" }
      </menus.MenuItem>
    }
  </menus.Menu>
}

action copy_to_draft(id: Text) {
  skip if running

  draft_id = await Server.drafts.duplicate(id)
  router.push("/shifts/{draft_id}/edit")
}

view Thumbnail(depths: [Depth]) {
  <div class="thumbnail" aria-hidden="true" style.--cells={max(depths.size, depths.max() else 1)}>
    for lane, depth in depths key lane {
      <span>
        for _slot in 0..depth { <i></i> }
      </span>
    }
  </div>
}
