// The robot's conclusions. One that falls blows away a letter at a time, and leaves a gap.
import ../game
import ../rules/narration { Conclusion }
import ../rules/voice { say }
import ../scene/geometry { scatter }

pub view Account() {
  <section class="account">
    <h3 class="eyebrow">"What I conclude"</h3>
    for passage in narration.account(game.journey) {
      <Sentence conclusion={passage.conclusion} is_doomed={game.forecast.lost.has(passage.belief)}/>
    }
  </section>
}

view Sentence(conclusion: Conclusion?, is_doomed: Bool) {
  var last_words: Text? = none

  task linger {
    restart on conclusion

    if conclusion is some(said) {
      @last_words = "{said.because} {said.statement}"
    } else {
      await sleep(3s)
      @last_words = none
    }
  }

  if conclusion is some(said) {
    <p class="conclusion" class.doomed={is_doomed} key={said.because}>
      "{said.because} " <strong>{said.statement}</strong>
    </p>
  } else if @last_words is some(words) {
    // The words are said again, so that a name doesn't outlast its memory even while it fades.
    <Afterimage text={say(game.mind, words)}/>
  } else {
    <p class="gap"><span class="sr-only">"Something was here."</span></p>
  }
}

view Afterimage(text: Str) {
  <p class="afterimage" aria-hidden="true">
    for index, letter in text.chars.list() key index {
      <span style.animation-delay="{0.4 + 1.4 * scatter(index, 0)}s">"{letter}"</span>
    }
  </p>
}
