// The beliefs that stand, each with threads down to whatever holds it up.
import ../game
import ./diagram { Thread }

pub view Web() {
  live nodes = diagram.nodes(game.mind)

  <div class="web">
    <svg viewBox="0 0 100 100" preserveAspectRatio="none" aria-hidden="true">
      for thread in diagram.threads(game.mind, @nodes) key (thread.support, thread.to.belief) {
        <Strand thread={thread}/>
      }
    </svg>
    <ul aria-label="My beliefs">
      for node in @nodes {
        <li
          class="belief"
          class.doomed={game.forecast.lost.has(node.belief)}
          style.left="{node.x}%"
          style.top="{node.y}%"
        >
          {node.belief.title}
        </li>
      }
    </ul>
    if @nodes.is_empty() { <p>"Nothing that I have adds up to anything."</p> }
  </div>
}

view Strand(thread: Thread) {
  live end = thread.to.y + 7.0

  // A thread along a row sags, or it would seem to join the beliefs that it passes.
  live middle = if thread.y == thread.to.y { @end + 18.0 } else { (thread.y + @end) / 2.0 }

  <path
    class.doomed={game.forecast.lost.has(thread.to.belief)}
    class.spare={thread.is_spare}
    class.derived={thread.support is :belief(_)}
    d="M {thread.x} {thread.y} C {thread.x} {@middle} {thread.to.x} {@middle} {thread.to.x} {@end}"
  />
}
