// The challenge that's being played, and the way to the others.
import icons { Icon }
import ../challenges { Challenge }
import ../operator
import ../wishes
import ../workshop

pub view Story() {
  live challenge = workshop.challenge
  live next = Challenge.all[(Int(@challenge) + 1) % Challenge.all.size]

  <section class="story">
    <div class="line">
      <select aria-label="Challenge" value={@challenge} on.change={wishes.make(:start(value))}>
        for choice in Challenge.all {
          <option value={choice.name}>{label_of(choice)}</option>
        }
      </select>
      <button
        class="icon"
        aria-label="Start over"
        data-tip="Start over"
        on.click={wishes.make(:start_over)}
      >
        <Icon name={icons.rotate_ccw}/>
      </button>
      <button class.primary={operator.is_solved(@challenge)} on.click={wishes.make(:start(@next))}>
        "Next"
      </button>
    </div>
    <p>
      {challenges.story(@challenge)}
      if @challenge.is_puzzle {
        <span class="goal">
          " Deliver {challenges.goal}%."
          if operator.best_scores.get(@challenge) is some(best) { " Your best is {best}%." }
        </span>
      }
    </p>
  </section>
}

fn label_of(challenge: Challenge) -> Text {
  if not challenge.is_puzzle { return "Free play: {challenge.title}" }
  star = if operator.is_solved(challenge) { " ★" } else { "" }
  "{Int(challenge) + 1}. {challenge.title}{star}"
}
