.mistake { display: flex; flex-wrap: wrap; align-items: center; justify-content: center; gap: 8px 12px }
button { min-height: 44px }

ol { display: flex; gap: 4px; margin: 0; padding: 0; color: var(--muted-foreground); list-style: none }
li { margin: 0; padding: 4px 10px; border-radius: 99px; font-size: 0.9rem; white-space: nowrap }
li[aria-current="true"] { background: var(--gold); color: #2a1a02 }

@media (max-width: 640px) {
  button { width: 100% }
}
