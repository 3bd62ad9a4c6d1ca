.progress { display: flex; align-items: center; justify-content: space-between; gap: 14px; white-space: nowrap }
.count { color: var(--muted-foreground) }
.score { min-width: 5em; text-align: end }

ol { display: flex; gap: 4px; margin: 0; padding: 0; list-style: none }
li { display: grid; place-items: center; width: 18px; height: 18px; margin: 0; border: 1.5px solid #454e80; border-radius: 50% }
li :global(svg) { width: 12px; height: 12px; stroke-width: 3.5 }

.current { border-color: var(--gold) }
.found { border-color: var(--right); background: var(--right); color: #06281a }
.missed { border-color: var(--wrong); color: var(--wrong) }

@media (max-width: 760px) {
  .progress { order: 1; gap: 6px; width: 100%; font-size: 0.9rem }
  ol { gap: 2px }
  li { width: 16px; height: 16px }
}
