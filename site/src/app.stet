import icons
import site
import widgets/dialog
import widgets/toasts
import widgets/tooltips
import ./bench { Bench }
import ./contents { BookButton }
import ./controls { Controls, IconButton }
import ./gallery { Gallery }
import ./gallery_controls { GalleryControls }
import ./game
import ./keys
import ./links
import ./paint/colors
import ./primer { Primer }
import ./rules/masks { Mask }
import ./rules/pictures
import ./saves { SaveNotices }
import ./shelf { Shelf }
import ./words

const config = site.Config { base: "./", wasm: ["site/src/rules/workshop"] }

const showpiece = pictures.portrait(Mask.sun.blank_board())

task follow_a_link {
  if links.followed() is some(id) {
    game.open(id)
  } else if links.is_in_address() {
    toasts.show(words.bad_link, kind: :warning, duration: 0s)
    links.forget()
  }
}

view Page() {
  <div
    class="studio dark"
    on.keydown={if game.has_begun and not game.is_lifted { keys.press(event) }}
  >
    <header class="masthead">
      <h1>"The Hollow Block Mask"</h1>
      if game.has_begun {
        <PuzzleBar/>
      } else {
        <p class="muted wide-only">"Fill a mask with diamonds, and it rises into cubes."</p>
      }
    </header>
    <Shelf/>
    <main>
      if not game.has_begun {
        <Welcome/>
      } else if game.is_lifted {
        <Finished key={game.id}/>
      } else {
        <div class="stage"><Bench/></div>
        <Controls/>
      }
    </main>
    <Primer material={colors.material_of(game.mask)}/>
    <dialog.ConfirmDialog/>
    <SaveNotices on.try_again={game.save()}/>
    <toasts.ToastList/>
    <tooltips.Tooltips/>
  </div>
}

view Welcome() {
  <div class="stage">
    <Gallery
      title={Mask.sun.title}
      picture={showpiece}
      material={colors.material_of(:sun)}
      depths={Map()}
    />
  </div>
  <GalleryControls has_clues={false}>
    <button class="primary" on.click={game.choose(:pebble)}>"Start the first mask"</button>
  </GalleryControls>
}

view Finished() {
  <div class="stage">
    <Gallery
      title={game.mask.title}
      picture={game.board}
      material={colors.material_of(game.mask)}
      depths={game.puzzle.clues.depths}
    />
  </div>
  <GalleryControls>
    <button on.click={game.lay_flat(true)}>"Lay flat"</button>
    if game.mask.next() is some(next) {
      <button class="primary" on.click={game.choose(next)}>"Next mask"</button>
    } else {
      <button class="primary" on.click={game.start_next_puzzle()}>"Another puzzle"</button>
    }
  </GalleryControls>
}

view PuzzleBar() {
  <p class="puzzle-name">
    <strong>{game.id.title()}</strong>
    <span class="progress" aria-live="polite">
      {words.progress(game.shown_board, game.is_solved)}
    </span>
  </p>
  <BookButton/>
  <IconButton
    label="Copy link"
    icon={icons.link}
    on.click={await links.copy_to_clipboard(game.id)}
  />
  <IconButton
    label="New puzzle for this mask"
    icon={icons.dices}
    on.click={game.start_next_puzzle()}
  />
}
