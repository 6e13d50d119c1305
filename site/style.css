@import "stet/look";

@palette { color: #f2b866; gray: cool }

:root {
  color-scheme: dark;
  font-size: clamp(100%, min(1.1vw, 1.95vh), 160%);
  --night: #0a0d1a;
  --panel: #101426;
  --rule: #2a3152;
  --ink: #ece6da;
  --faint: #9aa1bf;
  --memory: #f5c47c;
  --belief: #8fe0d8;
  --loss: #ff8a78;
  --ice: #8fd0ff;
  --serif: "Iowan Old Style", "Palatino Linotype", Palatino, Georgia, "Liberation Serif", serif;
  --mono: ui-monospace, "SF Mono", Menlo, Consolas, "DejaVu Sans Mono", monospace;
  --slots-height: 0px;
  --decision-height: 0px;
}

body { margin: 0; background: var(--night) }

main {
  display: grid;
  grid-template: "stage story" minmax(0, 1fr) "mind story" auto / minmax(0, 1fr) clamp(22rem, 31vw, 32rem);
  height: 100dvh;
  background: var(--night);
  color: var(--ink);
}

.stage { grid-area: stage; position: relative }
.landscape, canvas { position: absolute; width: 100%; height: 100% }
.can-go { cursor: pointer }

.stage header {
  position: absolute;
  inset: 0.75rem 0.75rem auto 1.25rem;
  display: flex;
  align-items: center;
}

h1 { margin: 0 auto 0 0; font: italic 400 1.6rem/1.2 var(--serif); letter-spacing: 0 }
.stage header .icon { color: var(--ink); background: none }
.stage header .icon:enabled:is(:hover, [aria-pressed="true"]) { background: #ffffff1c }

.mind { grid-area: mind; padding: 0 1rem 1rem }

.story {
  grid-area: story;
  display: flex;
  flex-direction: column;
  min-height: 0;
  overflow-y: auto;
  scrollbar-width: thin;
  background: var(--panel);
  border-left: 1px solid var(--rule);
}

.narration { flex: 1; min-height: 9rem; overflow-y: auto; position: relative; scrollbar-width: thin }

/* The robot's longest answer ends within this much of the story, and the deeds keep out of it. */
main:has(.deeds) {
  --answer-room: 22rem;

  .narration { min-height: var(--answer-room) }
}

.eyebrow {
  margin: 0;
  font: 400 0.7rem/1.4 var(--mono);
  letter-spacing: 0.12em;
  text-transform: uppercase;
  color: var(--faint);
}

.eyebrow b { font-weight: inherit; color: var(--memory) }
.recollection { margin: 0; font: italic 1.05rem/1.35 var(--serif); color: var(--memory) }

dialog { border: 1px solid var(--rule); background: var(--panel); color: var(--ink) }
dialog h2 { font: 400 1.5rem/1.2 var(--serif); outline: none }

@keyframes appear { from { opacity: 0 } }

@media (prefers-reduced-motion: reduce) {
  main *, main *::after { animation: none !important; transition: none !important }
}

/* Where the page scrolls, the decision sticks to the bottom of the window, on top of any slots that
   stay there. If that wouldn't leave 5.65rem, for a heading and two lines of the story, it's sent to
   stick far below the window, and so it scrolls with the page. decision.stet measures its height. */
.decision {
  --excess: calc(var(--decision-height) + var(--slots-height) + 5.65rem - 100svh);
  bottom: calc(var(--slots-height) - 10000 * max(var(--excess), 0px));
}

.story * { scroll-margin-block: 0.25rem var(--slots-height) }

/* On a narrow screen, the slots need its whole width. */
@media (max-width: 60rem) {
  main { grid-template-areas: "stage story" "mind mind" }
  .stage header { inset: 0.25rem 0.25rem auto 0.75rem }
  .stage header .icon { width: 2.25rem; min-width: 0 }
  h1 { font-size: clamp(0.9rem, 2.2vw, 1.6rem) }
}

/* If it's upright, the parts stack. */
@media (orientation: portrait) and (max-width: 60rem) {
  /* The picture leaves a phone room for the robot's answer. */
  :root { --stage-height: min(76vw, clamp(20rem, 100svh - 20rem, 28rem)) }
  main { display: flex; flex-direction: column; height: auto; min-height: 100dvh }
  .stage { height: var(--stage-height) }
  h1 { font-size: clamp(1rem, 4.4vw, 1.6rem) }
  .story, .narration { display: contents }
  .mind { order: 1; padding: 0.5rem 0.8rem 0 }
  .account { order: 2; flex: 1; align-content: start }
  .decision { order: 3; position: sticky }

  /* A sticky box's margin stops it at the top of the page. The account's takes that space back. */
  main:has(.deeds) {
    .decision { margin-top: calc(var(--stage-height) + var(--answer-room)) }
    .account { margin-bottom: calc(-1 * (var(--stage-height) + var(--answer-room))) }
  }
}

/* While an offer waits or a slot is freezing, the slots stay in reach too, under the decision. */
@media (orientation: portrait) and (max-width: 60rem) {
  main:has(.freezing, .offered) {
    --slots-height: 8.6rem;

    .mind { display: contents }
    .web { order: 1; margin: 0.5rem 0.8rem 0 }

    .slots {
      order: 4;
      position: sticky;
      bottom: 0;
      z-index: 1;
      grid-auto-rows: minmax(0, 1fr);
      height: var(--slots-height);
      padding: 0.6rem 0.8rem;
      background: var(--night);
    }
  }
}

/* A tablet has them in one row. For an offer, they stay at the ends of their threads for as long as
   that's in view, and otherwise on top of the decision. */
@media (orientation: portrait) and (42rem < width <= 60rem) {
  main:has(.freezing) { --slots-height: 5.6rem }

  main:has(.offered):not(:has(.freezing)) {
    --slots-height: 0px;

    .slots {
      order: 1;
      inset-block: 0 var(--decision-height);
      height: calc(var(--row-height) + 0.5rem);
      padding-block: 0 0.5rem;
    }
  }
}

/* In a small sideways window, the picture and the slots stay put while the story scrolls past them.
   The beliefs come last, and end up on top of their slots. */
@media (orientation: landscape) and ((max-height: 30rem) or ((max-width: 60rem) and (max-height: 42rem))) {
  :root { --slots-height: 3.6rem }

  main {
    display: grid;
    grid-template: "stage story" auto "web web" auto ". ." var(--slots-height) / minmax(0, 1fr) minmax(0, 1fr);
    height: auto;
  }

  .stage { position: sticky; top: 0; height: calc(100dvh - var(--slots-height)) }
  .stage header { inset: 0.25rem 0.25rem auto 0.75rem }
  h1 { font-size: clamp(0.9rem, 2.2vw, 1.6rem) }
  .story { overflow-y: visible }
  .narration, .mind { display: contents }
  .decision { order: 1; position: sticky }
  .account { order: 2 }
  .web { grid-area: web; border: solid var(--night); border-width: 0.5rem 0.3rem 0; background: var(--night) }

  /* At the door, nothing gets ahead of the robot's last words. */
  .decision:has(.deeds, .endings) { position: static }

  .slots { grid-area: 1 / 1 / -1 / -1; align-self: end; position: sticky; bottom: 0; z-index: 1 }
}
