ol { display: grid; flex: 1; grid-auto-rows: minmax(29px, 1fr); margin: 0 -8px; padding: 0; list-style: none }
li { max-height: 44px; margin: 0 }

button {
  display: grid;
  grid-template-columns: 2.3em 1fr 2.4em 4.6em;
  align-items: center;
  gap: 8px;
  width: 100%;
  height: 100%;
  padding: 0 8px;
  border-radius: 8px;
  text-align: start;
}

button:hover, button[aria-pressed="true"] { background: var(--muted) }
button[aria-pressed="true"] b { color: var(--gold) }

/* These are the picture's colors: the bar is what's covered, and the rest is the gap. */
.track { height: 8px; overflow: hidden; border-radius: 4px; background: #f7c76640 }
.bar { display: block; height: 100%; background: var(--covered) }
button[aria-pressed="true"] .track { background: var(--gold) }

.number { text-align: end }
small { margin: 0; color: var(--muted-foreground); white-space: nowrap }

@media (pointer: coarse) {
  ol { grid-auto-rows: 40px }
}
