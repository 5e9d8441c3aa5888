// The review of a shift, and of one player's run. The server refuses both until they're earned.
import icons { Icon }
import widgets/tabs
import ../../share/yard { count_extra }
import ../../src/reviews { Review }
import ./layout { Shell }
import ./retry { WithRetries }
import ./run_review { RunReview }
import ./standings { Standings }

table Section | label: Str {
  own         | "Your run"
  ranking     | "Ranking"
  hindsight   | "With hindsight"
}

view ReviewScreen(id: Text, edit show: Section = :own) at "/shifts/{id}/review" in Shell {
  live review = await Server.reviews.overview(id)
  live sections = Section.all.filter(section => section != :own or @review.own is not none)
  live selected = if @sections.has(@show) { @show } else { Section.ranking }

  <title>"Review of {@review.shift.title}"</title>
  <WithRetries known={[@review.best]}>
    view screen(retries) {
      <header>
        <hgroup><h1>{@review.shift.title}</h1><p>"Written by {@review.shift.author}"</p></hgroup>
        <Figures review={@review}/>
      </header>
      <div class="stack">
        if @review.is_own_late {
          <p class="alert">"Finished after closing, so not ranked."</p>
        }
        <tabs.Tabs
          id="review"
          aria-label="Review"
          items={@sections}
          selected={@selected}
          on.select={@show = value}
        >
          view label(section) { {section.label} }
        </tabs.Tabs>
        <tabs.Panel id="review" class="stack">
          match @selected {
            :own => if @review.own is some(own) {
              <RunReview played={own} known={[@review.best]} on.retry={retries.begin(value)}/>
            }
            :ranking => <Standings review={@review}/>
            :hindsight => {
              <p class="muted">
                "The app played this run knowing every surprise. "
                if @review.is_best_optimal {
                  "No run can take fewer moves."
                } else {
                  "It didn't try every run, so there may be a better one."
                }
              </p>
              <RunReview
                played={@review.best}
                has_turning_points={false}
                on.retry={retries.begin(value)}
              />
            }
          }
        </tabs.Panel>
      </div>
    }
  </WithRetries>
}

view Figures(review: Review) {
  <dl class="stats figures">
    if review.standings.first_where(it => it.is_me) is some(mine) {
      <Figure label="Your rank" value="{mine.rank} of {review.standings.size}"/>
    } else {
      <Figure label="Ranked runs" value="{review.standings.size}"/>
    }
    if review.own is some(own) {
      <Figure label="Crane moves" value="{own.moves.size}"/>
      <Figure label="Extra moves" value="{count_extra(own.moves)}"/>
    }
    <Figure
      label="Extra with hindsight"
      value="{if review.is_best_optimal { "" } else { "at most " }}{count_extra(review.best.moves)}"
    />
  </dl>
}

view Figure(label: Str, value: Str) { <div><dt>{label}</dt><dd>{value}</dd></div> }

view RivalScreen(id: Text, player_id: Text) at "/shifts/{id}/runs/{player_id}" in Shell {
  live run = await Server.reviews.run_by(id, player_id)

  <title>"{@run.standing.name}'s run"</title>
  <WithRetries known={[@run.best]}>
    view screen(retries) {
      <header>
        <hgroup>
          <h1>"{@run.standing.name}'s run"</h1>
          <p>
            <a href="/shifts/{id}/review?show=ranking">
              <Icon name={icons.arrow_left}/>" {@run.shift.title}"
            </a>
          </p>
        </hgroup>
        <dl class="stats figures">
          <Figure label="Rank" value="{@run.standing.rank}"/>
          <Figure label="Crane moves" value="{@run.standing.moves}"/>
          <Figure label="Extra moves" value="{@run.standing.extra_moves}"/>
        </dl>
      </header>
      <RunReview played={@run.board} known={[@run.best]} on.retry={retries.begin(value)}/>
    }
  </WithRetries>
}
