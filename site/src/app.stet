import ./bench { Bench }

view Page() {
  <div class="studio dark">
    <header class="masthead"><h1>"The Hollow Block Mask"</h1></header>
    <main>
      <div class="stage"><Bench/></div>
    </main>
  </div>
}
