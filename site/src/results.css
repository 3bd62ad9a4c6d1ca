.finale {
  display: grid;
  gap: 20px;
  padding: 28px 16px;
  border-radius: 18px;
  background:
    radial-gradient(60% 70% at 50% 100%, #f7c76630, transparent),
    url(/arch.svg) center top / auto 130% repeat-x,
    linear-gradient(#12162f, #232148);
  text-align: center;
}

h2 { font-size: 1.75rem; outline: none }

dl { display: grid; grid-template-columns: repeat(4, minmax(0, 11rem)); justify-content: center; gap: 16px; margin: 0 }
dl.three { grid-template-columns: repeat(3, minmax(0, 11rem)) }
dt { color: #cfd2e8; font-weight: 400 }
dd { margin: 0; font-family: var(--font-heading); font-size: 2.6rem; line-height: 1.2 }
.new-best dt, .new-best dd { color: var(--gold) }

.rounds { width: 100%; max-width: 52rem; margin-inline: auto }

.right { color: var(--right) }
.wrong { color: var(--wrong); text-decoration: line-through }

@media (max-width: 640px) {
  dl { grid-template-columns: 1fr 1fr }
  dd { font-size: 2rem }
}
