// The controls that aren't part of the story.
import icons { Icon }
import widgets/dialog
import widgets/tooltips

import ../game
import ../sound
import ./help { Help }
import ./landscape

var shows_help = false

pub fn open_help() { @shows_help = true }

action ask_to_start_over() {
  skip if running

  detail = "This descent will be lost. The endings that you've found are kept."
  if await dialog.confirm("Go back to the rim?", detail: detail, accept: "Go back") {
    game.start_over()
  }
}

pub view Toolbar() {
  <Tool
    label="See the whole crater"
    icon={icons.mountain}
    aria-pressed={landscape.shows_overview}
    on.click={landscape.toggle_overview()}
  />
  <Tool
    label="Sound"
    icon={if sound.is_on { icons.volume_2 } else { icons.volume_x }}
    aria-pressed={sound.is_on}
    on.click={sound.toggle()}
  />
  <Tool
    label="Start over"
    icon={icons.rotate_ccw}
    disabled={not game.has_begun}
    on.click={ask_to_start_over()}
  />
  <Tool label="How to play" icon={icons.circle_question_mark} on.click={open_help()}/>
  if @shows_help { <Help on.close={@shows_help = false}/> }
  <dialog.ConfirmDialog/>
  <tooltips.Tooltips/>
}

view Tool(label: Str, icon: icons.Drawing, ...button) {
  <button class="ghost icon" aria-label={label} data-tip={label} ...><Icon name={icon}/></button>
}
