// Announces each first meeting, in a caption over the sea.
import ../chapters
import ../picture/people { Portrait }
import ../session
import ../words

pub view News() {
  <div class="news" role="log">
    for pair in session.news key words.names(pair) {
      <div class="greeting">
        <Portrait who={pair.first}/>
        <p>
          <strong>"{pair.first.called} meets {pair.second.called}"</strong>
          <q>{chapters.greeting(pair.first, pair.second)}</q>
        </p>
        <Portrait who={pair.second}/>
      </div>
    }
  </div>
}
