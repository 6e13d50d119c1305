// The controls that aren't part of the story.
import icons { Icon }
import widgets/tooltips

import ./landscape

pub view Toolbar() {
  <Tool label="See the whole crater" icon={icons.mountain} aria-pressed={landscape.shows_overview} on.click={landscape.toggle_overview()}/>
  <tooltips.Tooltips/>
}

view Tool(label: Str, icon: icons.Drawing, ...button) {
  <button class="ghost icon" aria-label={label} data-tip={label} ...><Icon name={icon}/></button>
}
