import widgets/dialog

pub view Help(on.close) {
  <dialog.Dialog aria-label="How to play" on.close={on.close()}>
    <div class="stack">
      <h2>"How to play"</h2>
      <p>
        "Lead the robot down the crater. Each place offers it a memory, and it has room for eight."
      </p>
      <p>
        "Memories combine into beliefs, and beliefs open ways down. A belief stands while some complete set of support remains. "
        "A dotted thread is part of a spare set."
      </p>
      <p>
        "Choose a memory to read it, and to see what would fall with it. At the bottom, the robot says why it came from whatever you left it."
      </p>
      <p class="muted">
        <kbd>"1"</kbd>
        " to "
        <kbd>"8"</kbd>
        " open a memory, "
        <kbd>"Esc"</kbd>
        " puts it back, and "
        <kbd>"M"</kbd>
        " shows the whole crater."
      </p>
      <button on.click={on.close()}>"Close"</button>
    </div>
  </dialog.Dialog>
}
