.slots {
  --row-height: clamp(4.4rem, 10vh, 6rem);
  display: grid;
  grid-template-columns: repeat(9, minmax(0, 1fr));
  grid-auto-rows: var(--row-height);
  margin: 0;
  padding: 0;
  list-style: none;
}

/* These have margins in place of a gap, so that each is centered in a ninth of the width. */
.slots li { margin: 0 0.2rem; animation: appear 0.8s }

.slot, .vacant, .frozen, .offered, .tally {
  position: relative;
  display: flex;
  flex-direction: column;
  align-items: center;
  justify-content: center;
  gap: 0.35rem;
  padding: 0.2rem;
  border-radius: 0.6rem;
  font: 0.92rem/1.05 var(--serif);
  text-align: center;
  white-space: normal;
}

.slots :global(svg) { flex: none; width: 1.5rem; height: 1.5rem; stroke-width: 1.5; color: var(--memory) }

.slot {
  width: 100%;
  height: 100%;
  border: 1px solid #6b5640;
  background: linear-gradient(#2e2736, #1a192b);
  transition: border-color 0.2s, box-shadow 0.2s;
}

.choosing .slot { border-color: #b98f5a }
.freezing .slot { border-color: var(--ice) }

.freezing .slot::after {
  content: "";
  position: absolute;
  inset: 0;
  border-radius: inherit;
  box-shadow: inset 0 0 1rem #8fd0ff88;
  animation: chill 1.4s infinite alternate;
}

.slots .slot:hover, .slots .slot[aria-pressed="true"] { border-color: var(--loss) }
.slot[aria-pressed="true"] { background: linear-gradient(#54303a, #261a2b); box-shadow: 0 0 1rem #ff8a7855 }

.vacant { border: 1px dashed var(--rule); color: #7d84a4 }

.frozen {
  border: 1px solid #dff2ff;
  background:
    linear-gradient(125deg, transparent 18%, #ffffff66 18% 24%, transparent 24% 30%, #ffffff44 30% 33%, transparent 33%),
    linear-gradient(#b5e0fb, #6fa9d6);
  box-shadow: inset 0 0 0.7rem #ffffffcc;
  color: #10294a;
}

.tally { gap: 0.1rem; font: 0.7rem/1.3 var(--mono); color: var(--faint) }
.tally b { font: 1.3rem var(--serif); color: var(--ink) }

.offered { background: var(--memory); color: #1c1220; box-shadow: 0 0 1.6rem #f5c47c66 }
.slots :is(.offered, .frozen) :global(svg) { color: inherit }

.offered small {
  position: absolute;
  top: -0.55rem;
  padding: 0.1rem 0.45rem;
  border-radius: 1rem;
  background: var(--ink);
  font: 0.6rem/1.3 var(--mono);
  text-transform: uppercase;
  color: inherit;
}

@keyframes chill { to { opacity: 0.35 } }
