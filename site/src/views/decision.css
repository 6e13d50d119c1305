.decision {
  display: grid;
  gap: 0.45rem;
  padding: 0.9rem 1.5rem 1rem;
  border-top: 1px solid var(--rule);
  background: #141930;
  outline: none;
}

.decision > * { animation: appear 0.4s }
.deeds { display: grid; grid-template-columns: 1fr 1fr; gap: 0.45rem }
.deeds .choice { padding-inline: 0.6rem; font-size: 1rem }
.deeds .choice span { flex-basis: 100% }

.choice {
  display: flex;
  flex-wrap: wrap;
  align-items: baseline;
  align-content: center;
  justify-content: space-between;
  gap: 0 0.5rem;
  min-height: 2.6rem;
  padding: 0.35rem 0.8rem;
  border: 1px solid #46507e;
  border-radius: 0.5rem;
  background: #1e2544;
  font: 1.05rem/1.25 var(--serif);
  text-align: left;
  transition: border-color 0.2s, background-color 0.2s;
}

.choice:enabled:hover { border-color: var(--memory); background: #272e52 }
.choice small { font: 0.72rem/1.3 var(--font-sans); color: var(--belief) }
.choice:disabled { border-color: var(--rule); background: none; color: var(--faint); opacity: 0.8 }
.choice.closed { border-style: dashed }
.choice.closed small { color: inherit }

.ask { margin: 0; font: 1.05rem/1.35 var(--serif) }
.cold { color: var(--ice) }
.hint { margin: 0; font-size: 0.8rem; line-height: 1.4; color: var(--faint) }
.welcome { margin-bottom: 0.5rem; font-size: 0.9rem; color: #c5c9dc }

.cold-switch { display: flex; flex-wrap: wrap; align-items: center; gap: 0 0.6rem; margin-bottom: 0.4rem }
.cold-switch label { min-height: 1.5rem; align-items: center; font: 1.05rem/1.25 var(--serif) }
.cold-switch :checked { background-color: var(--ice) }

footer { display: flex; flex-wrap: wrap; gap: 0.5rem; margin-top: 0.3rem }
footer button { flex: auto; min-height: 2.6rem; border: 1px solid #46507e; background: #1e2544; font-size: 0.88rem }
footer :is(.keep, .erase) { flex-grow: 3; border-color: transparent; font-weight: 600; color: #1c1220 }
footer .keep { background: var(--memory) }
footer .erase { background: var(--loss) }
footer button:hover { filter: brightness(1.15) }

.endings { display: flex; flex-wrap: wrap; gap: 0.3rem; margin: 0; padding: 0; list-style: none }
.endings li { margin: 0; padding: 0.1rem 0.55rem; border: 1px dashed var(--rule); border-radius: 1rem; font-size: 0.72rem; color: var(--faint) }
.endings .found { border: 1px solid var(--memory); color: var(--memory) }
