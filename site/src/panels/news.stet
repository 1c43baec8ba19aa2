// Announces first meetings one at a time, in a caption over the sea.
import icons { Icon }
import ../chapters
import ../picture/people { Portrait }
import ../session

pub view News() {
  // The focus falls back to this element when a button that had it goes.
  <div class="news" role="log" tabindex="-1">
    if session.news.first() is some(pair) {
      <div class="greeting">
        <Portrait who={pair.first}/>
        <p>
          <strong>"{pair.first.called} meets {pair.second.called}"</strong>
          <q>{chapters.greeting(pair.first, pair.second)}</q>
        </p>
        <Portrait who={pair.second}/>
        if session.news.size > 1 {
          <button class="small" aria-label="Next greeting" on.click={session.next_greeting()}>
            "Next"
          </button>
        }
        <button
          class="ghost icon"
          aria-label="Close the greetings"
          on.click={session.close_greetings()}
        >
          <Icon name={icons.x}/>
        </button>
      </div>
    }
  </div>
}
