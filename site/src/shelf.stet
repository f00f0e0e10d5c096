// The row of masks to choose from.
import icons { Icon }
import ./figures { Figure }
import ./game
import ./paint/colors
import ./rules/masks { Mask }
import ./rules/pictures { portraits }
import ./rules/workshop
import ./saves

pub view Shelf() {
  <nav class="shelf" aria-label="Masks">
    for mask in Mask.all {
      is_won = saves.won_masks.has(mask)
      <button
        class="plain"
        class.won={is_won}
        aria-label={if is_won { "{mask.title}, solved" } else { "{mask.title}" }}
        aria-pressed={game.has_begun and mask == game.mask}
        on.click={game.choose(mask)}
      >
        <Portrait mask={mask}/>
        <span>
          {mask.title} if is_won { <Icon name={icons.check}/> }
        </span>
      </button>
    }
  </nav>
}

// This is a view of its own so that it's worked out for each new puzzle, and not for each move.
view Portrait(mask: Mask) {
  live under_way = game.under_way(mask)
  live diamonds = workshop.portrait_during(mask, @under_way, portraits[Int(mask)])

  <Figure class="portrait" diamonds={@diamonds} material={colors.material_of(mask)}/>
}
