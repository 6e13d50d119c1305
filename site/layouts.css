/* Where the parts of the page go. There are five layouts. Their sizes are given here in pixels, at
   16 to the rem, and any window that's wider than it's high is sideways.

   Wide            Over 960 wide and over 480 high. The story has the full height, beside the
                   picture, the beliefs and the slots.
   Half screen     Sideways, up to 960 wide and over 672 high. The beliefs and the slots run under
                   both the picture and the story.
   Tablet          Upright, over 672 and up to 960 wide. The parts stack, and the page scrolls.
   Phone           Upright, up to 672 wide. It's like the tablet, with the slots in two rows.
   Small sideways  Sideways, and up to 480 high or up to 960 by 672. The picture and the slots stay
                   put while the story scrolls past them.

   The wide layout comes first, then the tighter sizes that several layouts share, and then the
   other four. A later rule wins, and each is inside `main` so that it also wins over style.css and
   a view's own sheet. */

/* ---- Wide, which the others start from ---- */

main {
  /* How much of the bottom of the window the slots take, where they stay there. */
  --slots-height: 0px;

  display: grid;
  grid-template: "stage story" minmax(0, 1fr) "mind story" auto / minmax(0, 1fr) clamp(22rem, 31vw, 32rem);
  height: 100dvh;

  .stage { grid-area: stage; position: relative }
  .landscape, canvas { position: absolute; width: 100%; height: 100% }
  .stage header { position: absolute; inset: 0.75rem 0.75rem auto 1.25rem; display: flex; align-items: center }
  .mind { grid-area: mind; padding: 0 1rem 1rem }
  .story { grid-area: story; display: flex; flex-direction: column; min-height: 0; overflow-y: auto; scrollbar-width: thin }
  .story * { scroll-margin-block: 0.25rem var(--slots-height) }
  .narration { flex: 1; min-height: 9rem; overflow-y: auto; position: relative; scrollbar-width: thin }

  /* Where the page scrolls, the decision sticks to the bottom of the window, on top of any slots
     that stay there. If that wouldn't leave 5.65rem, for a heading and two lines of the story, it's
     sent to stick far below the window, and so it scrolls with the page. */
  .decision {
    --excess: calc(var(--decision-height) + var(--slots-height) + 5.65rem - 100svh);
    bottom: calc(var(--slots-height) - 10000 * max(var(--excess), 0px));
  }
}

/* decision.stet measures this, and sets it on the body. */
:root { --decision-height: 0px }

/* The robot's longest answer ends within this much of the story, and the deeds keep out of it. */
main:has(.deeds) {
  --answer-room: 22rem;

  .narration { min-height: var(--answer-room) }
}

/* ---- Tighter sizes ---- */

/* A low window has less height to keep for the stop's paragraph. */
@media (height <= 46rem) {
  main .scene { min-height: 8rem; padding-top: 0.8rem }
}

/* Every layout but the wide one has a small picture, and so a small title. */
@media (width <= 60rem) or (height <= 30rem) {
  main {
    .stage header { inset: 0.25rem 0.25rem auto 0.75rem }
    h1 { font-size: clamp(0.9rem, 2.2vw, 1.6rem) }
  }
}

/* A narrow window has smaller tools, type and margins. */
@media (width <= 60rem) {
  main {
    .stage header .icon { width: 2.25rem; min-width: 0 }
    .scene { gap: 0.25rem; min-height: 8rem; padding: 0.25rem 1rem 0 }
    .scene h2 { font-size: 1.35rem }
    .prose { font-size: 1rem; line-height: 1.3 }
    .account { padding-inline: 1rem }
    .decision { gap: 0.3rem; padding: 0.6rem 1rem 0.7rem }
    .welcome { margin-bottom: 0.1rem; font-size: 0.78rem }
    .cold-switch { margin-bottom: 0 }
    .ask, .cold-switch label { font-size: 0.95rem }
  }
}

/* At a phone's width there's no room for the threads, whichever way it's held. */
@media (width <= 42rem) {
  main {
    .web { height: auto; padding-bottom: 0.7rem }
    .web svg { display: none }
    .web ul { display: flex; flex-wrap: wrap; gap: 0.25rem }
    .web p { padding: 0 }
    .belief { position: static; translate: none; margin: 0; font-size: 0.8rem }
  }
}

/* ---- Half screen ---- */

@media (orientation: landscape) and (width <= 60rem) and (height > 42rem) {
  main { grid-template-areas: "stage story" "mind mind" }
}

/* ---- Tablet and phone ---- */

@media (orientation: portrait) and (width <= 60rem) {
  main {
    /* The picture leaves a phone room for the robot's answer. */
    --stage-height: min(76vw, clamp(20rem, 100svh - 20rem, 28rem));

    display: flex;
    flex-direction: column;
    height: auto;
    min-height: 100dvh;

    .stage { height: var(--stage-height) }
    h1 { font-size: clamp(1rem, 4.4vw, 1.6rem) }
    .story, .narration { display: contents }
    .mind { order: 1; padding: 0.5rem 0.8rem 0 }
    .account { order: 2; flex: 1; align-content: start }
    .decision { order: 3; position: sticky }
  }

  /* A sticky box's margin stops it at the top of the page. The account's takes that space back. */
  main:has(.deeds) {
    .decision { margin-top: calc(var(--stage-height) + var(--answer-room)) }
    .account { margin-bottom: calc(-1 * (var(--stage-height) + var(--answer-room))) }
  }

  /* While an offer waits or a slot is freezing, the slots stay in view too. The tablet and the phone
     each say where. */
  main:has(.freezing, .offered) {
    .mind { display: contents }
    .web { order: 1; margin: 0.5rem 0.8rem 0 }
    .slots { position: sticky; z-index: 1; grid-auto-rows: minmax(0, 1fr); padding-inline: 0.8rem; background: var(--night) }
  }

  /* Tablet */
  @media (width > 42rem) {
    /* For an offer, they stay at the ends of their threads for as long as that's in view, and
       otherwise on top of the decision. The row keeps its usual height, with a margin under it. */
    main:has(.offered):not(:has(.freezing)) .slots {
      order: 1;
      inset-block: 0 var(--decision-height);
      height: calc(var(--row-height) + 0.5rem);
      padding-bottom: 0.5rem;
    }

    /* For the cold, they're under the decision: a row at its least height, 4.4rem, and its padding. */
    main:has(.freezing) {
      --slots-height: 5.6rem;

      .slots { order: 4; bottom: 0; height: var(--slots-height); padding-block: 0.6rem }
    }
  }

  /* Phone */
  @media (width <= 42rem) {
    main {
      .slots { grid-template-columns: repeat(5, minmax(0, 1fr)); grid-auto-rows: 3.7rem; row-gap: 0.4rem }
      .offered, .tally { grid-area: 1 / 5 / 3 }
      .slot, .vacant, .frozen, .offered { gap: 0.15rem; font-size: 0.8rem; line-height: 1 }
      .slots svg { width: 1.15rem; height: 1.15rem }
    }

    /* For either, they're under the decision: two rows of 3.5rem, their gap and their padding. */
    main:has(.freezing, .offered) {
      --slots-height: 8.6rem;

      .slots { order: 4; bottom: 0; height: var(--slots-height); padding-block: 0.6rem }
    }
  }
}

/* ---- Small sideways ---- */

@media (orientation: landscape) and ((height <= 30rem) or ((width <= 60rem) and (height <= 42rem))) {
  main {
    /* One low row, with room for an icon and a title of two lines. */
    --slots-height: 3.6rem;

    /* The beliefs come last, and end up on top of their slots. */
    grid-template: "stage story" auto "web web" auto ". ." var(--slots-height) / minmax(0, 1fr) minmax(0, 1fr);
    height: auto;

    .stage { position: sticky; top: 0; height: calc(100dvh - var(--slots-height)) }
    .story { overflow-y: visible }
    .narration, .mind { display: contents }
    .decision { order: 1; position: sticky }
    .account { order: 2 }
    .web { grid-area: web; border: solid var(--night); border-width: 0.5rem 0.3rem 0; background: var(--night) }

    /* At the door, nothing gets ahead of the robot's last words. */
    .decision:has(.deeds, .endings) { position: static }

    .slots {
      grid-area: 1 / 1 / -1 / -1;
      align-self: end;
      position: sticky;
      bottom: 0;
      z-index: 1;
      grid-template-rows: minmax(0, 1fr);
      height: var(--slots-height);
      padding: 0.25rem 0.3rem;
      background: var(--night);
    }

    /* Height is scarce here, so the slots, the story and the decision are all tighter still. */
    .slot, .vacant, .frozen, .offered { gap: 0.1rem; padding: 0; font-size: 0.8rem; line-height: 1 }
    .slots svg { width: 1rem; height: 1rem }

    .scene { gap: 0.2rem; min-height: 0; padding: 0.5rem 0.75rem 0.6rem }
    .scene h2 { font-size: 1.25rem }
    .prose, .scene .recollection, .explanation { font-size: 0.95rem; line-height: 1.25 }
    .explanation { gap: 0.25rem; margin-top: 0.25rem; padding-left: 0.75rem }
    .explanation .answer { font-size: 1.25rem }

    /* At 844 wide, this keeps the glove's offer to one line, with its mark for an unread name. */
    .unkept { margin-right: -0.5rem }

    .decision { gap: 0.25rem; padding: 0.45rem 0.75rem 0.6rem }
    .choice { min-height: 2.25rem; padding-block: 0.15rem; font-size: 0.95rem }
    .welcome { margin-bottom: 0; font-size: 0.75rem }
    .ask, .decision .recollection { font-size: 0.9rem; line-height: 1.25 }
    .decision footer { gap: 0.3rem; margin-top: 0.1rem }
    .decision footer button { min-height: 2.25rem; padding-inline: 0.5rem }
  }
}
