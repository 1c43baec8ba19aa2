import ./picture/scene { Scene }

view Page() {
  <main class="light">
    <header><h1>"Meet Me on the Landing"</h1></header>
    <div class="stage"><Scene/></div>
  </main>
}
