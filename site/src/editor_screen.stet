// Where a supervisor writes a draft and publishes it.
import calls { Seen }
import drafts as unsaved
import editing { Draft }
import icons { Icon }
import random
import router
import extra/undo
import widgets/dialog
import widgets/toasts
import ../../share/plan { capacity, Plan }
import ../../share/shuffle
import ../../src/drafts { Details, HindsightScore }
import ./lanes_editor { LanesEditor }
import ./layout { Field, Shell }
import ./sequence_editor { SequenceEditor, StepPicker }

view EditorScreen(id: Text) at "/shifts/{id}/edit" in Shell {
  live saved = await Server.drafts.get(id)
  var draft = Draft.of(@saved)
  var history = undo.History<Plan>.new()
  var wants_to_publish = false
  live written = @draft.plan.value() else @saved.plan

  fn change_plan(changed: Plan) {
    @history.record(@written)
    @draft.plan.set(changed)
  }

  fn undo_change() {
    var earlier = copy @written
    if @history.undo(edit earlier) { @draft.plan.set(earlier) }
  }

  fn shuffle_steps() {
    var rng = random.new(Random.below(1 << 50))
    change_plan(shuffle.random_plan(edit rng, @written.depths))
  }

  <title>"Write a shift"</title>
  <form
    class="editor"
    edits={edit @draft}
    key={id}
    on.submit={
      sent = @draft.value()
      await Server.drafts.save(id, form)
      toasts.show("Draft saved", kind: :success)
      if @wants_to_publish and sent is some(details) { await publish(id, details) }
    }
  >
    <header class="row">
      <hgroup>
        <h1>"Write a shift"</h1>
        <p>
          if @draft.value() == @saved {
            "Only you can see this draft."
          } else {
            "You have unsaved changes."
          }
        </p>
      </hgroup>
      <div class="row end">
        <DeleteButton id={id} saved={@saved}/>
        <button on.click={@wants_to_publish = false}>"Save draft"</button>
        <button
          class="primary"
          disabled={not @written.is_playable()}
          on.click={@wants_to_publish = true}
        >
          "Publish"
        </button>
      </div>
    </header>
    <unsaved.Autosave name="shift"/>
    <div class="with-sidebar">
      <div class="stack">
        <Field label="Title" value={edit @draft.title} required/>
        <label>
          "Briefing"
          <textarea
            value={edit @draft.briefing}
            placeholder="Set the scene, or drop a hint."
          ></textarea>
        </label>
      </div>
      <div class="card stack">
        <h2>"Lanes"</h2>
        <LanesEditor
          depths={@written.depths}
          on.change={change_plan(Plan { ..@written, depths: value })}
        />
      </div>
      <div class="stack">
        <div class="row">
          <h2>"Sequence"</h2>
          <button
            type="button"
            class="ghost end"
            disabled={not @history.can_undo()}
            on.click={undo_change()}
          >
            <Icon name={icons.undo_2}/>"Undo"
          </button>
          <button type="button" class="ghost" on.click={shuffle_steps()}>
            <Icon name={icons.shuffle}/>"Shuffle"
          </button>
        </div>
        <SequenceEditor
          written={@written}
          on.change={change_plan(Plan { ..@written, steps: value })}
        />
      </div>
      <aside class="card stack">
        <StepPicker
          steps={@written.steps}
          on.change={change_plan(Plan { ..@written, steps: value })}
        />
        <Readiness written={@written}/>
      </aside>
    </div>
  </form>
}

fn publish(id: Text, details: Details) {
  spoiler = await Server.drafts.spoiled_by(id)
  var detail = "Everyone will be able to play it, and you won't be able to change it."
  if spoiler is some(title) {
    detail += "\n\nAnyone who has played “{title}” already knows these surprises."
  }

  is_confirmed = await dialog.confirm(
    "Publish “{details.title}”?",
    detail: detail,
    accept: "Publish it",
    is_destructive: spoiler is not none,
  )
  if not is_confirmed { return }

  // allow(unchecked-edit): These details were copied from the form when Publish was pressed.
  await Server.drafts.publish(id, Seen.of(details))
  router.push("/")
}

view DeleteButton(id: Text, saved: Details) {
  live decision = calls.deciding_on(saved)

  <button
    type="button"
    class="ghost"
    on.click={
      if await dialog.confirm(
        "Delete “{saved.title}”?",
        accept: "Delete it",
        is_destructive: true,
      ) {
        await Server.drafts.delete(id, @decision.seen)
        for work in unsaved.all.filter(it => it.path == "/shifts/{id}/edit") {
          unsaved.discard(work)
        }

        router.push("/")
      }
    }
  >
    "Delete"
  </button>
}

// Says whether the plan can be published, and how hard it is.
view Readiness(written: Plan) {
  var hindsight: HindsightScore? = none
  live counts = [
    written.steps.count(it => it.kind is :delivery).with_noun("pallet", "pallets"),
    capacity(written.depths).with_noun("place", "places"),
    "{written.steps.count(it => it.kind is :announced)} announced",
    written.steps.count(it => it.kind is :surprise).with_noun("surprise", "surprises"),
  ]

  // This isn't a live query, since the page would run that again every two seconds.
  task search {
    restart on written

    @hindsight = none
    loop {
      @hindsight = await Server.drafts.par(written) catch _ {
        await sleep(5s)  // The server may be busy or out of reach.
        continue
      }

      return
    }
  }

  <div class="readiness" role="status">
    <p class="muted">{@counts.join(" · ")}</p>
    if written.mistakes().first() is some(mistake) {
      <p class="warning">
        if mistake.step is some(position) { "Step {position + 1}: " }
        {mistake.message}
      </p>
    } else if @hindsight is some(hindsight) {
      cost = hindsight.extra_moves.with_noun("extra move", "extra moves")
      <p class="success">
        "Ready to publish. The best run {if hindsight.is_optimal { "possible" } else { "that we found" }} takes {cost}."
      </p>
    } else {
      <p class="muted">"Looking for the best run…"</p>
    }
  </div>
}
