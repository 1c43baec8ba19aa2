// Announces first meetings one at a time, in a caption over the sea.
import icons { Icon }
import ../chapters
import ../picture/people { Portrait }
import ../state/greetings

pub view Greetings() {
  // The focus falls back to this element when a button that had it goes.
  <div class="greetings" role="log" tabindex="-1">
    if greetings.queue.first() is some(pair) {
      <div class="greeting">
        <Portrait who={pair.first}/>
        <p>
          <strong>"{pair.first.called} meets {pair.second.called}"</strong>
          <q>{chapters.greeting(pair.first, pair.second)}</q>
        </p>
        <Portrait who={pair.second}/>
        if greetings.queue.size > 1 {
          <button class="small" aria-label="Next greeting" on.click={greetings.show_next()}>
            "Next"
          </button>
        }
        <button class="ghost icon" aria-label="Close the greetings" on.click={greetings.close()}>
          <Icon name={icons.x}/>
        </button>
      </div>
    }
  </div>
}
