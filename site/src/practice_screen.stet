// The rules, and a warehouse to learn them in. This is played on the page alone, and isn't saved.
import random
import ../../share/plan { Plan }
import ../../share/sequence
import ../../share/shuffle
import ../../share/yard { count_extra }
import ./layout { Shell }
import ./retry { WithRetries }
import ./unsaved_run { PlayThenReview, unsaved_run }

const first_lesson = "+tents +milk +books +eggs -eggs +radios ?tents +fish -milk -fish -books"

view PracticeScreen() at "/practice" in Shell {
  var lesson = Plan { depths: [3, 3, 2], steps: sequence.written(first_lesson) }
  live run = unsaved_run(@lesson)

  fn deal() {
    var rng = random.new(Random.below(1 << 50))
    @lesson = shuffle.random_plan(edit rng, [3, 3, 3])
    @run.start_over()
  }

  played = @run.played else return

  <title>"Practice"</title>
  <WithRetries>
    view screen(retries) {
      <header>
        <hgroup>
          <h1>"Practice"</h1>
          <p>"Nothing here is saved or ranked."</p>
        </hgroup>
        <button on.click={@run.start_over()}>"Start over"</button>
        <button on.click={deal()}>"New sequence"</button>
      </header>
      <PlayThenReview
        run={@run}
        outcome="Finished, with {count_extra(played.moves)} extra moves."
        on.retry={retries.begin(value)}
      />
      <HowItWorks/>
    }
  </WithRetries>
}

view HowItWorks() {
  <section>
    <h2>"How it works"</h2>
    <div class="columns">
      <Rule title="Lanes are dead ends">
        "Each pallet goes as far back as it can, in the lane that you choose. Only the one at the front can leave."
      </Rule>
      <Rule title="Blockers cost two moves">
        "To reach a buried pallet, the crane sets aside each one in front of it, and then puts them back."
      </Rule>
      <Rule title="Some trucks don't call ahead">
        "A pallet with no number may stay to the end, or be wanted at any moment. Cover it at your own risk."
      </Rule>
    </div>
  </section>
}

view Rule(title: Str, children: view()) {
  <div><h3>{title}</h3><p class="muted">children()</p></div>
}
