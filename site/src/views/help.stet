import widgets/dialog

pub view Help(on.close) {
  <dialog.Dialog aria-label="How to play" on.close={on.close()}>
    <div class="stack">
      // The focus would otherwise start at "Close", and scroll a short window down to it.
      <h2 tabindex="-1" autofocus>"How to play"</h2>
      <p>
        "Lead the robot down the crater. Each place offers it a memory, and it has room for eight."
      </p>
      <p>
        "Memories combine into beliefs, and beliefs open ways down. A belief stands while some complete set of support remains. "
        "A dotted thread is part of a spare set."
      </p>
      <p>
        "Choose a memory to read it, and to see what would fall with it. At the bottom, the robot says why it came from whatever you left it."
      </p>
      <p>
        "For a harder way down, turn on “Cold descent” at the rim. One slot freezes at 1,150 m, one at 1,610 m and one at the door. "
        "If none is free, you must erase a memory to go on, and a trade doesn't count."
      </p>
      <p class="muted">
        <kbd>"1"</kbd>
        " to "
        <kbd>"8"</kbd>
        " open a memory, "
        <kbd>"Esc"</kbd>
        " puts it back, and "
        <kbd>"M"</kbd>
        " shows the whole crater."
      </p>
      <button on.click={on.close()}>"Close"</button>
    </div>
  </dialog.Dialog>
}
