import widgets/tooltips
import ./bench { Bench }
import ./controls { Controls }
import ./game

view Page() {
  <div class="studio dark">
    <header class="masthead">
      <h1>"The Hollow Block Mask"</h1>
      <p class="progress">
        "{game.shown_board.diamonds().size} of {game.board.outline.size / 2} diamonds"
      </p>
    </header>
    <main>
      <div class="stage"><Bench/></div>
      <Controls/>
    </main>
    <tooltips.Tooltips/>
  </div>
}
