import ./views/account { Account }
import ./views/decision { Decision }
import ./views/keys
import ./views/landscape { Landscape }
import ./views/slots { Slots }
import ./views/story { Scene }
import ./views/toolbar { Toolbar }
import ./views/web { Web }

view Page() {
  <main class="dark" on.keydown={keys.press(event)}>
    <div class="stage">
      <Landscape/>
      <header><h1>"Room for Eight Memories"</h1><Toolbar/></header>
    </div>
    <section class="mind" aria-label="My mind"><Web/><Slots/></section>
    <div class="story">
      <div class="narration"><Scene/><Account/></div>
      <Decision/>
    </div>
  </main>
}
