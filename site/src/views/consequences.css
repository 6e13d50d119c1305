.consequences { margin: 0; padding: 0; list-style: none; font-size: 0.82rem; line-height: 1.4; color: var(--faint) }
.loss { color: var(--loss) }
.gain { color: var(--belief) }
