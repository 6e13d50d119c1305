// The robot's narration: where it is, and in the end why it came.
import ../game
import ../rules/explanation
import ../rules/labels
import ../rules/narration
import ../story/endings
import ../story/scenes

pub view Scene() {
  live place = game.journey.place

  <section class="scene" aria-live="polite">
    if game.is_walking {
      <p class="eyebrow">"Going down to"</p>
      <h2>{labels.title(game.journey, @place)}</h2>
      <p class="prose">{narration.tell(game.mind, [scenes.on_the_way(@place.ledge)])}</p>
    } else if game.journey.ending is some(ending) {
      <p class="eyebrow">"The end"</p>
      <h2>{ending.title}</h2>
      <p class="prose">
        {narration.tell(game.mind, endings.epilogue(ending, game.journey.is_cold))}
      </p>
      <Explanation/>
    } else {
      <p class="eyebrow">"{@place.depth().with_commas()} m below the rim"</p>
      <h2>{labels.title(game.journey, @place)}</h2>
      <p class="prose">{narration.scene(game.journey)}</p>
      if narration.experience(game.journey) is some(found) {
        if not found.is_kept { <h3 class="eyebrow">"If I keep this"</h3> }
        <p class="recollection" class.unkept={not found.is_kept}>{found.recollection}</p>
      }
      if @place == :door and not game.is_freezing { <Explanation/> }
    }
  </section>
}

view Explanation() {
  live said = explanation.explain(game.journey)

  <blockquote class="explanation">
    <p>{@said.greeting}</p>
    <p class="answer">{@said.answer}</p>
    <p>"{@said.evidence} {@said.remainder}"</p>
  </blockquote>
}
