// Whatever the player has to decide next.
import browser

import ../game
import ../rules/journey { Move, is_open }
import ../rules/labels
import ../rules/voice { say }
import ../story/beliefs { Belief }
import ../story/endings { Ending }
import ../story/memories { Memory, recollection }
import ./consequences { Consequences, Prospects }
import ./landscape

// layouts.css needs this to tell whether the decision can stay in view without hiding the story.
fn report_height(decision: HTMLElement) {
  height = decision.get_bounding_client_rect().height
  document.body.style.set_property("--decision-height", "{height}px")
}

// The focus follows an opened memory, so that its buttons are one Tab away.
pub action open(memory: Memory) {
  restart if running

  game.toggle(memory)
  if game.selected is none { return }

  // Where the decision comes to rest depends on its new height.
  await next_draw()
  report_height(document.element("section#decision"))
  Window.focus("decision")

  // That doesn't scroll if the focus was there already, as it is after a number key.
  Window.scroll_into_view("decision")
}

pub view Decision() {
  <section
    id="decision"
    class="decision"
    aria-label="Your decision"
    tabindex="-1"
    on.mount={ResizeObserver(_ => report_height(element)).observe(element)}
  >
    if game.is_walking {
      <h3 class="eyebrow">"On my way"</h3>
    } else if game.selected is some(memory) {
      <OpenMemory memory={memory}/>
    } else if game.offer is some(memory) {
      <Offer memory={memory}/>
    } else if game.journey.ending is not none {
      <Afterword/>
    } else if game.owes_memory {
      <p class="ask cold">"One slot is freezing. Choose a memory to erase."</p>
      if game.journey.place != :door { <Ways/> }
    } else if game.journey.place == :door {
      <Deeds/>
    } else {
      <Ways/>
    }
  </section>
}

view Ways() {
  if game.journey.place == :rim {
    <p class="hint welcome">
      "Lead the robot down to the silent base. You choose its path, and what it forgets. Open any of its memories to see what rests on it."
    </p>
    <ColdSwitch/>
  }
  <h3 class="eyebrow">"Which way down?"</h3>
  for place in game.journey.ways_down() {
    <Choice move={:go(place)} title={labels.title(game.journey, place)} gate={place.gate}/>
  }
}

view ColdSwitch() {
  <div class="cold-switch">
    <label>
      <input
        type="checkbox"
        role="switch"
        aria-describedby="cold-hint"
        checked={game.journey.is_cold}
        on.change={game.set_cold(checked)}
      />
      "Cold descent"
    </label>
    <p id="cold-hint" class="hint">"Three slots will freeze on the way."</p>
  </div>
}

view Deeds() {
  live possible = Ending.all.filter(ending => game.journey.allows(:finish(ending)))
  live closed = Ending.all.size - @possible.size

  <h3 class="eyebrow">"What do I do?"</h3>
  <div class="deeds">
    for ending in @possible {
      <Choice move={:finish(ending)} title={ending.deed} gate={ending.gate}/>
    }
  </div>
  if @closed > 0 {
    <p class="hint">"{@closed.with_noun("other thing", "other things")} did not occur to me."</p>
  }
}

view Choice(move: Move, title: Str, gate: Belief?) {
  live is_closed = not is_open(game.mind, gate)
  live destination = if move is :go(place) { some(place) } else { none }

  <button
    class="plain choice"
    class.closed={@is_closed}
    disabled={not game.journey.allows(move)}
    on.click={game.play(move)}
    on.pointerenter={landscape.point_to(@destination)}
    on.pointerleave={landscape.point_to(none)}
    on.focus={landscape.point_to(@destination)}
    on.blur={landscape.point_to(none)}
  >
    <span>{title}</span>
    if gate is some(belief) {
      <small>
        if @is_closed { "needs “{belief.title}”" } else { "because “{belief.title}”" }
      </small>
    }
  </button>
}

view Offer(memory: Memory) {
  live has_room = game.journey.allows(:keep)
  live is_damaged = game.frozen > 0 or game.is_freezing

  <h3 class="eyebrow">"Something new: " <b>{memory.title}</b></h3>
  <Prospects memory={memory}/>
  if not @has_room {
    <p class="ask">
      if @is_damaged { "Every slot that works is full." } else { "All eight slots are full." }
      " To keep this, choose a memory to erase."
    </p>
  }
  if game.is_freezing {
    <p class="ask cold">"One slot is freezing. After this, I must give up a memory."</p>
  }
  <footer>
    if @has_room {
      <button class="keep" on.click={game.play(:keep)}>"Keep it"</button>
    }
    <button on.click={game.play(:let_pass)}>"Let it pass"</button>
  </footer>
}

view OpenMemory(memory: Memory) {
  <h3 class="eyebrow">"Memory: " <b>{memory.title}</b></h3>
  <p class="recollection">{say(game.mind, recollection(memory))}</p>
  if game.journey.allows(:erase(memory)) { <Consequences memory={memory}/> }
  <footer>
    if game.journey.allows(:erase(memory)) {
      <button class="erase" on.click={game.play(:erase(memory))}>
        if game.offer is some(offer) { "Erase it for “{offer.title}”" } else { "Erase it" }
      </button>
    }
    <button on.click={game.deselect()}>"Put it back"</button>
  </footer>
}

view Afterword() {
  <h3 class="eyebrow">
    "Endings found: {game.endings_found.size} of {Ending.all.size}"
    if not game.found_in_cold.is_empty() { ", {game.found_in_cold.size} in the cold" }
  </h3>
  <ul class="endings">
    for ending in Ending.all {
      if game.endings_found.has(ending) {
        <li class="found">
          {ending.title}
          if game.found_in_cold.has(ending) { " " <i class="cold">"in the cold"</i> }
        </li>
      } else if ending.gate is some(belief) {
        <li>"needs “{belief.title}”"</li>
      } else {
        <li>"needs nothing at all"</li>
      }
    }
  </ul>
  <footer>
    <button class="keep" on.click={game.start_over()}>"Go down again"</button>
  </footer>
}
