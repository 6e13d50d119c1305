/* The page's colors and type, and what several views share. layouts.css says where the parts go,
   and has every rule that's only for some sizes of window. */
@import "stet/look";
@import "./layouts.css";

@palette { color: #f2b866; gray: cool }

:root {
  color-scheme: dark;
  font-size: clamp(100%, min(1.1vw, 1.95vh), 160%);
  --night: #0a0d1a;
  --panel: #101426;
  --rule: #2a3152;
  --ink: #ece6da;
  --faint: #9aa1bf;
  --memory: #f5c47c;
  --belief: #8fe0d8;
  --loss: #ff8a78;
  --ice: #8fd0ff;
  --serif: "Iowan Old Style", "Palatino Linotype", Palatino, Georgia, "Liberation Serif", serif;
  --mono: ui-monospace, "SF Mono", Menlo, Consolas, "DejaVu Sans Mono", monospace;
}

body { margin: 0; background: var(--night) }

main { background: var(--night); color: var(--ink) }
.can-go { cursor: pointer }

h1 { margin: 0 auto 0 0; font: italic 400 1.6rem/1.2 var(--serif); letter-spacing: 0 }
.stage header .icon { color: var(--ink); background: none }
.stage header .icon:enabled:is(:hover, [aria-pressed="true"]) { background: #ffffff1c }

.story { background: var(--panel); border-left: 1px solid var(--rule) }

.eyebrow {
  margin: 0;
  font: 400 0.7rem/1.4 var(--mono);
  letter-spacing: 0.12em;
  text-transform: uppercase;
  color: var(--faint);
}

.eyebrow b { font-weight: inherit; color: var(--memory) }
.recollection { margin: 0; font: italic 1.05rem/1.35 var(--serif); color: var(--memory) }

dialog { border: 1px solid var(--rule); background: var(--panel); color: var(--ink) }
dialog h2 { font: 400 1.5rem/1.2 var(--serif); outline: none }

@keyframes appear { from { opacity: 0 } }

@media (prefers-reduced-motion: reduce) {
  main *, main *::after { animation: none !important; transition: none !important }
}
