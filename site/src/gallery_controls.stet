// The caption and the buttons under a relief.
import icons
import ./controls { IconButton }
import ./gallery

table caption(is_lit_from_below: Bool, is_rigid: Bool) -> Str {
  false | _     => "Lit from above, the cubes bulge. Drag the lamp underneath, or drag the mask to rock it."
  true  | false => "Lit from below, it's shaded just like a hollow mask, and turns inside out."
  true  | true  => "The solid is held rigid. If it looks hollow now, your eyes turned it inside out."
}

pub view GalleryControls(children: view(), has_clues: Bool = true) {
  <div class="controls">
    <p class="caption">{caption(gallery.pose.is_lit_from_below(), gallery.is_rigid)}</p>
    <div class="buttons">
      <label class="lamp">
        "Lamp"
        <input
          type="range"
          min="0"
          max="360"
          step="5"
          value={gallery.pose.lamp.to_int_clamped()}
          on.input={gallery.set_lamp(value)}
        />
      </label>
      <div>
        <IconButton
          label={if gallery.is_drifting { "Pause" } else { "Play" }}
          icon={if gallery.is_drifting { icons.pause } else { icons.play }}
          on.click={gallery.set_drifting(not gallery.is_drifting)}
        />
        <IconButton
          label="Hold the solid rigid"
          icon={icons.lock}
          aria-pressed={gallery.is_rigid}
          on.click={gallery.set_rigid(not gallery.is_rigid)}
        />
        if has_clues {
          <IconButton
            label="Show the depth clues"
            icon={icons.ruler}
            aria-pressed={gallery.shows_depths}
            on.click={gallery.set_showing_depths(not gallery.shows_depths)}
          />
        }
      </div>
      <div class="buttons">children()</div>
    </div>
  </div>
}
