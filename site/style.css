@import "stet/look";

@palette { color: #f2b866; gray: cool }

:root {
  color-scheme: dark;
  --night: #0a0d1a;
  --panel: #101426;
  --raised: #191f38;
  --rule: #2a3152;
  --ink: #ece6da;
  --faint: #9aa1bf;
  --memory: #f5c47c;
  --belief: #8fe0d8;
  --loss: #ff8a78;
  --serif: "Iowan Old Style", "Palatino Linotype", Palatino, Georgia, "Liberation Serif", serif;
  --mono: ui-monospace, "SF Mono", Menlo, Consolas, "DejaVu Sans Mono", monospace;
}

body { margin: 0; background: var(--night) }

main {
  display: grid;
  grid-template: "stage story" minmax(0, 1fr) "mind story" auto / minmax(0, 1fr) clamp(22rem, 31vw, 32rem);
  height: 100dvh;
  min-height: 36rem;
  background: var(--night);
  color: var(--ink);
}

.stage { grid-area: stage; position: relative }
.landscape, canvas { position: absolute; width: 100%; height: 100% }
.can-go { cursor: pointer }

.stage header {
  position: absolute;
  inset: 0.75rem 0.75rem auto 1.25rem;
  display: flex;
  align-items: center;
}

h1 { margin: 0 auto 0 0; font: italic 400 1.6rem/1.2 var(--serif); letter-spacing: 0 }

.mind { grid-area: mind; padding: 0 1rem 1rem }

.story {
  grid-area: story;
  display: flex;
  flex-direction: column;
  min-height: 0;
  background: var(--panel);
  border-left: 1px solid var(--rule);
}

.narration { flex: 1; overflow-y: auto; position: relative; scrollbar-width: thin }

.eyebrow {
  margin: 0;
  font: 400 0.7rem/1.4 var(--mono);
  letter-spacing: 0.12em;
  text-transform: uppercase;
  color: var(--faint);
}

.eyebrow b { font-weight: inherit; color: var(--memory) }
.recollection { margin: 0; font: italic 1.05rem/1.35 var(--serif); color: var(--memory) }

@keyframes appear { from { opacity: 0 } }

@media (prefers-reduced-motion: reduce) {
  main * { animation: none !important; transition: none !important }
}
