// The page: the picture, the words beneath it, and the buttons.
import icons { Icon }
import ./playback
import ./rules/cast { Who }
import ./stage { Stage }
import ./village/story

view Page() {
  <main class="light">
    <h1>"The Bar Stays Up"</h1>
    <Stage/>
    <p class="caption" role="status">
      if playback.speed == :hurrying {
        "The year hurries on toward the next wedding…"
      } else {
        "{story.caption(playback.village)}"
      }
    </p>
    <Senders/>
    <footer>
      <Facts/>
      <Pacing/>
    </footer>
  </main>
}

view Senders() {
  <div class="buttons senders" role="group" aria-label="Send someone at the bar" tabindex="-1">
    <span class="hint">"Tap anyone to send them:"</span>
    for who in Who.all {
      if playback.village.resident(who) is none { continue }
      name = story.name_of(playback.village, who)
      has_scheme = playback.village.has_scheme(who)
      <button
        aria-label={if has_scheme { "{name}, with a scheme" } else { name }}
        class.waiting={playback.village.line.has(who)}
        style.--crayon={who.ribbon.color}
        disabled={not playback.village.can_send(who)}
        on.click={playback.send(who)}
      >
        {name}
        if has_scheme {
          <span class="scheme"><Icon name={icons.lightbulb}/>"scheme"</span>
        }
      </button>
    }
  </div>
}

view Pacing() {
  <div class="buttons pacing">
    <button
      class="hurry"
      aria-pressed={playback.speed == :hurrying}
      on.click={playback.toggle(:hurrying)}
    >
      <Icon name={icons.fast_forward}/>"Hurry the year"
    </button>
    <button class="pause" on.click={playback.toggle(:paused)}>
      if playback.speed == :paused {
        <Icon name={icons.play}/>"Play"
      } else {
        <Icon name={icons.pause}/>"Pause"
      }
    </button>
  </div>
}

view Facts() {
  <ul class="facts">
    <li id="date">"{playback.village.month().title}, year {playback.village.year()}"</li>
    if playback.village.contest.record > 0 {
      <li id="record">
        "Record: Grandmother, {story.height_in_words(playback.village.contest.record)}"
      </li>
    }
    <li id="ribbons">{playback.village.contest.ribbons.size.with_noun("ribbon", "ribbons")}</li>
    if playback.village.contest.ribbons.last() is some(ribbon) {
      <li id="last-go">{story.outcome(ribbon)}</li>
    }
  </ul>
}
