import widgets/dialog
import widgets/toasts
import ./keys
import ./panels/clock
import ./panels/footer { Footer }
import ./panels/greetings { Greetings }
import ./panels/neighbors { Neighbors }
import ./panels/pairs { Calendar }
import ./panels/story { Story }
import ./panels/toolbox { Toolbox }
import ./picture/frame { Frame }
import ./picture/scene { Scene }
import ./presses
import ./state/advice
import ./state/moves

// Whichever button it lands on, a stray second press never builds, refuses or keeps a plan.
claim before moves.build_plan(_) { presses.is_meant returned true }
claim before moves.decline_plan(_) { presses.is_meant returned true }
claim before moves.keep_plan(_) { presses.is_meant returned true }

view Page() {
  <main class="light" on.keydown={keys.press(event)}>
    <div class="left">
      <header>
        <h1>"Meet Me " <span>"on the Landing"</span></h1>
        <p>"Introduce the whole hillside, in as few days as you can."</p>
      </header>
      <div class="story-area"><Story/></div>
      <div class="rest">
        <Neighbors/>
        <Footer/>
      </div>
    </div>
    <div class="middle">
      <div class="stage" class.chalked={advice.plan is not none}>
        <Frame><Scene/></Frame>
        <Greetings/>
      </div>
      <Toolbox/>
    </div>
    <div class="right">
      <clock.Controls/>
      <Calendar/>
    </div>
    <dialog.ConfirmDialog/>
    <toasts.ToastList/>
  </main>
}
