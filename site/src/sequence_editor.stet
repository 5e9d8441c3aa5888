// Where a supervisor writes the deliveries and collections, and puts them in order.
import icons { Icon }
import extra/sortable { Sortable }
import ../../share/plan { capacity, max_steps, Plan, Steps }
import ../../share/sequence { arrivals, collected_at, Kind, Pallet, Step }
import ./pallets { KindLabel, PalletTag }

// `stored` is how many pallets are in the warehouse after this step.
data Line { position: Int, step: Step, stored: Int, mistake: Text? }

fn lines_of(written: Plan) -> List<Line> {
  mistakes = written.mistakes()
  var lines = List<Line>(), stored = 0
  for position, step in written.steps {
    stored += if step.is_delivery() { 1 } else { -1 }
    mistake = mistakes.first_where(it => it.step == position)?.message
    lines.push(Line { position, step, stored, mistake })
  }

  lines
}

fn name_of(step: Step) -> Text {
  "{step.pallet.label} {if step.is_delivery() { "delivery" } else { "collection" }}"
}

pub view SequenceEditor(written: Plan, on.change: Steps) {
  live lines = lines_of(written)

  fn move_step(from: Int, to: Int) {
    var steps: List<Step> = copy written.steps
    moved = steps.remove(from)
    steps.insert(to, moved)
    on.change(steps)
  }

  fn announce(position: Int, is_announced: Bool) {
    var steps: List<Step> = copy written.steps
    steps[position].kind = if is_announced { :announced } else { :surprise }
    on.change(steps)
  }

  // A delivery takes its collection with it.
  fn remove(step: Step) {
    on.change(written.steps.filter(it => if step.is_delivery() {
      it.pallet != step.pallet
    } else {
      it != step
    }))
  }

  if @lines.is_empty() {
    <p class="empty">"Pick goods to deliver, or shuffle a sequence to start from."</p>
  } else {
    <small class="stored-heading muted wide-only">"Places in use"</small>
  }
  <Sortable
    class="steps"
    items={@lines}
    id={line => name_of(line.step)}
    name={line => name_of(line.step)}
    label="Sequence"
    on.move={move_step(value.from.index, value.to.index)}
  >
    view row(line) {
      <StepLine
        line={line}
        room={capacity(written.depths)}
        on.announce={announce(line.position, value)}
        on.remove={remove(line.step)}
      />
    }
  </Sortable>
}

view StepLine(line: Line, room: Int, on.announce: Bool, on.remove) {
  live step = line.step

  <div class="step">
    <span class="position muted number">"{line.position + 1}"</span>
    <KindLabel kind={@step.kind}/>
    <span class="what"><PalletTag pallet={@step.pallet}/></span>
    if not @step.is_delivery() {
      <label>
        <input
          type="checkbox"
          role="switch"
          aria-label="Announce {@step.pallet.label}"
          checked={@step.kind is :announced}
          on.change={on.announce(checked)}
        />
        <span class="wide-only muted">"Announce"</span>
      </label>
    }
    <span class="stored muted number wide-only">"{line.stored}/{room}"</span>
    <button
      type="button"
      class="icon small ghost"
      aria-label="Remove {name_of(@step)}"
      on.click={on.remove()}
    >
      <Icon name={icons.x}/>
    </button>
    if line.mistake is some(mistake) { <small class="mistake danger">{mistake}</small> }
  </div>
}

// Offers the steps that could come next.
pub view StepPicker(steps: Steps, on.change: Steps) {
  live delivered = arrivals(steps)
  live unused = Pallet.all.filter(pallet => not @delivered.has(pallet))
  live stored = @delivered.filter(pallet => collected_at(steps, pallet) is none)

  fn add(kind: Kind, pallet: Pallet) {
    if steps.size < max_steps { on.change(steps + [Step { kind, pallet }]) }
  }

  <Choices verb="Deliver" choices={@unused} on.pick={add(:delivery, value)}/>
  <Choices verb="Collect" choices={@stored} on.pick={add(:announced, value)}/>
}

view Choices(verb: Str, choices: [Pallet], on.pick: Pallet) {
  <h3>"{verb} next"</h3>
  <div class="choices" tabindex="-1">
    if choices.is_empty() {
      <small class="muted">"There's nothing to {verb.lower_ascii()}."</small>
    }
    for pallet in choices key pallet {
      <button
        type="button"
        class="plain"
        aria-label="{verb} {pallet.label}"
        on.click={on.pick(pallet)}
      >
        <PalletTag pallet={pallet}/>
      </button>
    }
  </div>
}
