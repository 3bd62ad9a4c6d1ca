ol { display: grid; flex: 1; margin: 0 -8px; padding: 0; color: var(--muted-foreground); list-style: none }

li {
  display: grid;
  grid-template-columns: 1.4em 1fr auto 4.2em;
  align-items: center;
  gap: 8px;
  min-height: 30px;
  margin: 0;
  padding: 0 8px;
  border-radius: 8px;
}

b { font-weight: 400 }
small { margin: 0 }
.number { text-align: end }

li[aria-current="true"] { background: var(--muted); color: var(--gold) }
li[aria-current="true"] b { font-weight: 600 }
