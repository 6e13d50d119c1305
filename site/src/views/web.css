.web { position: relative; height: clamp(5.8rem, 15vh, 9rem) }
svg { position: absolute; width: 100%; height: 100% }
ul { margin: 0; padding: 0; list-style: none }
p { margin: 0; padding-top: 2.5rem; font: italic 1rem var(--serif); text-align: center; color: var(--faint) }

path {
  fill: none;
  stroke: var(--memory);
  stroke-width: 1.3;
  stroke-opacity: 0.6;
  vector-effect: non-scaling-stroke;
  transition: d 0.5s, stroke 0.2s;
  animation: appear 1.2s;
}

.spare { stroke-dasharray: 2 4; stroke-opacity: 0.45 }
.derived { stroke: var(--belief) }

.belief {
  position: absolute;
  translate: -50% -50%;
  padding: 0.12rem 0.7rem;
  border: 1px solid #477e82;
  border-radius: 1rem;
  background: #12262f;
  font: clamp(0.75rem, 1.12vw, 1rem)/1.2 var(--serif);
  white-space: nowrap;
  color: var(--belief);
  transition: left 0.5s, top 0.5s, color 0.2s, border-color 0.2s, background-color 0.2s;
  animation: appear 1.2s;
}

path.doomed { stroke: var(--loss); stroke-opacity: 1 }
.belief.doomed { border: 1px dashed var(--loss); background: #2e1a24; color: var(--loss) }
