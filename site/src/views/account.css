.account { display: grid; gap: 0.45rem; padding: 1.1rem 1.5rem }
.account p { margin: 0; font: 1rem/1.3 var(--serif); color: #bfc2d4; text-wrap: wrap }
.conclusion { animation: appear 1.2s }
.conclusion strong { display: inline-block; font-weight: 400; color: var(--belief) }
.account .doomed, .doomed strong { color: var(--loss); text-decoration: line-through #ff8a7866 }

/* A gap looks like a row of words that have been rubbed out. */
.gap {
  height: 0.4rem;
  width: 82%;
  background: repeating-linear-gradient(90deg,
    var(--rule) 0 1.4rem, transparent 0 1.75rem, var(--rule) 0 4.6rem, transparent 0 4.95rem,
    var(--rule) 0 5.7rem, transparent 0 6.05rem, var(--rule) 0 8.1rem, transparent 0 8.45rem);
  opacity: 0.7;
  animation: appear 1s;
}

.gap:nth-child(2n) { width: 64%; background-position: -2.5rem }
.gap:nth-child(3n) { width: 93%; background-position: -5rem }

/* These are over within the three seconds for which account.stet draws an afterimage. */
.account .afterimage { color: var(--loss); animation: close-up 0.5s 2.5s both }
.afterimage span { position: relative; animation: blow-away 0.9s both }

@keyframes close-up { from { max-height: 4rem } to { max-height: 0.4rem } }

@keyframes blow-away {
  from { top: 0; left: 0 }
  30% { color: #fff3e0; text-shadow: 0 0 0.5rem var(--loss) }
  to { top: -1rem; left: 0.6rem; opacity: 0 }
}
