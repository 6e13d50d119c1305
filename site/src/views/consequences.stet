// Tells the player what erasing a memory would do, before it's done.
import ../game
import ../rules/forecast
import ../rules/labels
import ../rules/lookahead
import ../story/beliefs { Belief }
import ../story/memories { Memory }

pub view Consequences(memory: Memory) {
  live ahead = game.forecast
  live missed = forecast.missed(game.journey, memory)

  <ul class="consequences">
    if @ahead.lost.is_empty() {
      <li>
        "No belief would fall."
        if lookahead.fits_below(game.journey, memory) { " But it may fit something further down." }
      </li>
    } else {
      <li class="loss">"I would stop believing {quoted(@ahead.lost)}."</li>
    }
    if @ahead.has_circle {
      <li>"Some lean on each other, but a circle holds nothing up."</li>
    }
    if not @ahead.lost_names.is_empty() {
      <li class="loss">
        "I could no longer say {@ahead.lost_names.map(name => "“{name.spelling}”").join(" or ")}."
      </li>
    }
    for place in @ahead.closed_ways {
      <li class="loss">"The way to “{labels.title(game.journey, place)}” would close."</li>
    }
    if not @ahead.closed_endings.is_empty() {
      <li class="loss">
        "I would no longer think of {@ahead.closed_endings.map(ending => "“{ending.deed}”").join(" or ")}."
      </li>
    }
    if not @ahead.gained.is_empty() {
      <li class="gain">"I would come to believe {quoted(@ahead.gained)}."</li>
    }
    if not @missed.is_empty() {
      <li class="loss">"But I would not come to believe {quoted(@missed)}."</li>
    }
    if game.journey.allows(:keep) { <li>"There is room for both."</li> }
  </ul>
}

pub view Prospects(memory: Memory) {
  live beliefs = forecast.prospects(game.journey)

  <ul class="consequences">
    if not @beliefs.is_empty() {
      <li class="gain">"With it, I could believe {quoted(@beliefs)}."</li>
    } else if lookahead.fits_below(game.journey, memory) {
      <li>"It tells me nothing new yet, but it may fit something further down."</li>
    } else {
      <li>"It tells me nothing new."</li>
    }
  </ul>
}

fn quoted(beliefs: [Belief]) -> Text { beliefs.map(belief => "“{belief.title}”").join(", ") }
