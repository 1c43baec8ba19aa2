import widgets/toasts
import ./panels/clock
import ./panels/neighbors { Neighbors }
import ./panels/news { News }
import ./panels/pairs { Calendar }
import ./panels/story { Story }
import ./panels/toolbox { Toolbox }
import ./picture/scene { Scene }

view Page() {
  <main class="light">
    <div class="left">
      <header><h1>"Meet Me " <span>"on the Landing"</span></h1></header><Story/><Neighbors/>
    </div>
    <div class="middle"><div class="stage"><Scene/><News/></div><Toolbox/></div>
    <div class="right"><clock.Controls/><Calendar/></div>
    <toasts.ToastList/>
  </main>
}
