.scene { display: grid; align-content: start; gap: 0.5rem; min-height: 11.5rem; padding: 1.25rem 1.5rem 0 }
.scene > * { animation: appear 0.7s }
h2 { margin: 0; font: 400 1.7rem/1.1 var(--serif); letter-spacing: 0 }
.prose { margin: 0; font: 1.1rem/1.4 var(--serif) }

.explanation {
  display: grid;
  gap: 0.4rem;
  margin: 0.5rem 0 0;
  padding: 0.2rem 0 0.2rem 1rem;
  border-left: 2px solid var(--memory);
  font: 1.05rem/1.35 var(--serif);
  color: var(--ink);
}

.explanation p { margin: 0; animation: appear 1s 0.3s backwards }
.explanation p:last-child { animation-delay: 1.6s }
.explanation .answer { font: italic 1.55rem/1.2 var(--serif); color: var(--memory); animation-delay: 0.9s }

.account { display: grid; gap: 0.45rem; padding: 1.1rem 1.5rem }
.account p { margin: 0; font: 1rem/1.3 var(--serif); color: #bfc2d4; text-wrap: wrap }
.conclusion { animation: appear 1.2s }
.conclusion strong { display: inline-block; font-weight: 400; color: var(--belief) }
.account .doomed, .doomed strong { color: var(--loss); text-decoration: line-through #ff8a7866 }

/* A gap looks like a row of words that have been rubbed out. */
.gap {
  height: 0.4rem;
  width: 82%;
  background: repeating-linear-gradient(90deg,
    var(--rule) 0 1.4rem, transparent 0 1.75rem, var(--rule) 0 4.6rem, transparent 0 4.95rem,
    var(--rule) 0 5.7rem, transparent 0 6.05rem, var(--rule) 0 8.1rem, transparent 0 8.45rem);
  opacity: 0.7;
  animation: appear 1s;
}

.gap:nth-child(2n) { width: 64%; background-position: -2.5rem }
.gap:nth-child(3n) { width: 93%; background-position: -5rem }
