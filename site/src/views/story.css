.scene { display: grid; align-content: start; gap: 0.5rem; min-height: 11.5rem; padding: 1.25rem 1.5rem 0 }
.scene > * { animation: appear 0.7s }
h2 { margin: 0; font: 400 1.7rem/1.1 var(--serif); letter-spacing: 0 }
.prose { margin: 0; font: 1.1rem/1.4 var(--serif) }
.scene h3 { margin-top: 0.2rem }
.recollection.unkept { color: #d9ccb4 }

.explanation {
  display: grid;
  gap: 0.4rem;
  margin: 0.5rem 0 0;
  padding: 0.2rem 0 0.2rem 1rem;
  border-left: 2px solid var(--memory);
  font: 1.05rem/1.35 var(--serif);
  color: var(--ink);
}

.explanation p { margin: 0; animation: appear 1s 0.3s backwards }
.explanation p:last-child { animation-delay: 1.6s }
.explanation .answer { font: italic 1.55rem/1.2 var(--serif); color: var(--memory); animation-delay: 0.9s }

@media (max-height: 46rem) {
  .scene { min-height: 8rem; padding-top: 0.8rem }
}

@media (max-width: 60rem) {
  .scene { gap: 0.25rem; min-height: 8rem; padding: 0.25rem 1rem 0 }
  h2 { font-size: 1.35rem }
  .prose { font-size: 1rem; line-height: 1.3 }
}

@media (orientation: landscape) and ((max-height: 30rem) or ((max-width: 60rem) and (max-height: 42rem))) {
  .scene { gap: 0.2rem; min-height: 0; padding: 0.5rem 0.75rem 0.6rem }
  h2 { font-size: 1.25rem }
  .prose, .recollection, .explanation { font-size: 0.95rem; line-height: 1.25 }

  /* At 844 wide, this keeps the glove's offer to one line, with its mark for an unread name. */
  .unkept { margin-right: -0.5rem }
  .explanation { gap: 0.25rem; margin-top: 0.25rem; padding-left: 0.75rem }
  .explanation .answer { font-size: 1.25rem }
}
