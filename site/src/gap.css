strong { color: var(--foreground) }

.same-size { display: grid }
.same-size > span { grid-area: 1 / 1 }
.unseen { visibility: hidden }

.legend { display: flex; gap: 14px; margin: 0; padding: 0; color: var(--muted-foreground); font-size: 0.8rem; list-style: none }
.legend li { display: flex; align-items: center; gap: 5px; margin: 0 }
.legend li::before { content: ""; width: 12px; height: 12px; border-radius: 3px }
.gap::before { background: var(--gold) }
.covered::before { background: var(--covered) }
.others::before { background: var(--blue) }
