import ./game
import ./scene/brush
import ./scene/captions
import ./views/account { Account }
import ./views/decision { Decision }
import ./views/keys
import ./views/landscape { Landscape }
import ./views/slots { Slots }
import ./views/story { Scene }
import ./views/toolbar { Toolbar }
import ./views/web { Web }

// The canvas has no words but its captions.
claim never uses brush.write except [captions.draw]

// Each new scene is read from its top, wherever the player had scrolled to. So is one whose slot
// asks for a memory, or has just been given one.
task show_scene {
  restart on game.journey.place, game.journey.ending, game.owes_memory

  for id in ["narration", "story", "html"] { Window.scroll(id, 0, 0) }
}

view Page() {
  <main class="dark" on.keydown={keys.press(event)}>
    <div id="stage" class="stage">
      <Landscape/>
      <header id="title"><h1>"Room for Eight Memories"</h1><Toolbar/></header>
    </div>
    <section class="mind" aria-label="My mind"><Web/><Slots/></section>
    <div id="story" class="story">
      <div id="narration" class="narration"><Scene/><Account/></div>
      <Decision/>
    </div>
  </main>
}
