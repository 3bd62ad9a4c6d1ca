dl { display: grid; grid-template-columns: repeat(5, minmax(0, 1fr)); gap: 8px 24px; margin: 0 }
dl > div { display: grid; gap: 4px }
dt { color: var(--foreground); font-weight: 400; white-space: nowrap }
dd { display: grid; gap: 4px; margin: 0 }

.rung { margin-inline-end: 4px; color: var(--muted-foreground) }
.track { height: 8px; overflow: hidden; border-radius: 4px; background: var(--secondary) }
.bar { display: block; height: 100%; background: var(--right) }
.number { text-align: start; white-space: nowrap }
.untried { color: var(--muted-foreground) }

/* On a phone each level is a row, as in the ranking. */
@media (max-width: 760px) {
  dl { grid-template-columns: minmax(0, 1fr) }
  dl > div { grid-template-columns: 7.5em 1fr; align-items: center; min-height: 24px }
  dd { grid-template-columns: 1fr 6em; align-items: center; gap: 8px }
  .number { text-align: end }
}
