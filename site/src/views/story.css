.scene { display: grid; align-content: start; gap: 0.5rem; min-height: 11.5rem; padding: 1.25rem 1.5rem 0 }
.scene > * { animation: appear 0.7s }
h2 { margin: 0; font: 400 1.7rem/1.1 var(--serif); letter-spacing: 0 }
.prose { margin: 0; font: 1.1rem/1.4 var(--serif) }
.scene h3 { margin-top: 0.2rem }
.recollection.unkept { color: #d9ccb4 }

.explanation {
  display: grid;
  gap: 0.4rem;
  margin: 0.5rem 0 0;
  padding: 0.2rem 0 0.2rem 1rem;
  border-left: 2px solid var(--memory);
  font: 1.05rem/1.35 var(--serif);
  color: var(--ink);
}

.explanation p { margin: 0; animation: appear 1s 0.3s backwards }
.explanation p:last-child { animation-delay: 1.6s }
.explanation .answer { font: italic 1.55rem/1.2 var(--serif); color: var(--memory); animation-delay: 0.9s }
