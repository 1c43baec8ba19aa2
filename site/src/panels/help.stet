// The rules, as a player needs them.
import widgets/dialog
import widgets/shortcuts
import ../keys
import ../rules/friendship { meetings_for_baskets, meetings_for_washing }
import ../rules/game { ticks_per_day }
import ../rules/rounds { bench_ticks, indoor_ticks, landing_ticks }

pub view Help(on.close) {
  <dialog.Dialog aria-label="How to play" on.close={on.close()}>
    <h2 tabindex="-1" autofocus>"Introduce everyone, in as few days as you can"</h2>
    <ul>
      <li>
        <strong>"People only meet on landings. "</strong>
        "Passing on a flight never counts. {meetings_for_baskets} meetings hang flower baskets "
        "between two homes, and {meetings_for_washing} hang a washing line."
      </li>
      <li>
        <strong>"Everyone takes the fewest steps. "</strong>
        "Flights and side doors can offer them a shorter way."
      </li>
      <li>
        <strong>"There's one clock, with {ticks_per_day} ticks to a day. "</strong>
        "A landing takes {landing_ticks} ticks, or {bench_ticks} with a bench, and a call indoors "
        "takes {indoor_ticks}. Each person climbs at their own pace."
      </li>
      <li>
        <strong>"The calendar is exact until you rebuild. "</strong>
        "Each diamond is a meeting. Open a row to see a pair's routes and near misses, and point "
        "at a + to try a job before you pay for it."
      </li>
      <li>
        <strong>"If you're stuck, ask the mason. "</strong>
        "Open a pair's row, and he'll look for a plan to chalk on the hill. The ending says how "
        "many he showed you."
      </li>
      <li>
        <strong>"Keep a plan for later. "</strong>
        "Each pair's row can keep one, and showing it again isn't counted. He checks it against the "
        "village as it is then, so its date may have moved, or it may no longer work. He ticks off "
        "any jobs that are done already."
      </li>
      <li>
        <strong>"You can always change your mind. "</strong>
        "Taking a thing down returns its stones. Anyone who is left with no way on, or with a "
        "gap in their round, starts again from home."
      </li>
    </ul>
    <details>
      <summary>"Keyboard shortcuts"</summary>
      <shortcuts.Sheet commands={keys.commands}/>
    </details>
    <footer><button class="primary" on.click={on.close()}>"Back to the village"</button></footer>
  </dialog.Dialog>
}
