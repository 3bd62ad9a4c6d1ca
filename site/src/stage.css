.stage {
  --table-height: 58px;
  position: relative;
  display: grid;
  grid-template-rows: 1fr auto;
  min-height: clamp(350px, 46vh, 440px);
  overflow: hidden;
  border-radius: 18px;
  background:
    radial-gradient(60% 70% at 50% 85%, #f7c76638, transparent),
    url(/arch.svg) center top / auto 100% repeat-x,
    linear-gradient(#12162f, #232148);
}

/* The table's velvet drape. */
.stage::before {
  content: "";
  position: absolute;
  inset: auto 0 0;
  height: var(--table-height);
  border-top: 3px solid #c9973f;
  background:
    linear-gradient(#0000, #0007),
    repeating-linear-gradient(90deg, #6d1730 0, #8a2340 22px, #5c1228 46px, #6d1730 60px);
}

/* The lights go down for the second chord. */
.stage::after {
  content: "";
  position: absolute;
  inset: 0;
  background: #05060f;
  opacity: 0;
  pointer-events: none;
  transition: opacity 0.25s;
}

.stage.unlit::after { opacity: 0.84 }

.words { z-index: 1; max-width: 50rem; margin-inline: auto; padding: 20px 16px 0; text-align: center }
.words :global(h2) { font-size: 1.75rem; line-height: 1.2 }
.words :global(p) { margin-top: 4px; color: #cfd2e8; text-wrap: balance }

.choir { position: relative; display: flex; justify-content: center; padding-inline: 6px }

.ringer {
  position: relative;
  display: grid;
  grid-template: auto var(--table-height) / 100%;
  flex: 0 1 clamp(132px, 17.5vh, 160px);
  gap: 0;
  min-width: 0;
  padding: 0;
  background: none;
  opacity: 1;
  outline: none;
  touch-action: manipulation;
}

.above-table {
  position: relative;
  display: block;
  padding-inline: 4%;

  /* This hides the part of the arm that's behind the table. */
  clip-path: inset(-100% -100% 0);

  /* The picture is replaced at each strike, and a browser drops a click that began on an element
     that has gone. So a press goes through it, to the button. */
  pointer-events: none;
}

.name {
  place-self: center;
  min-width: 3.4em;
  padding: 3px 0;
  border: 1px solid #f7c76655;
  border-radius: 99px;
  background: #2b0714aa;
  font-weight: 600;
  text-align: center;
  transition: background 0.15s, color 0.15s;
}

.ringer:hover .name { border-color: var(--gold) }
.ringer:focus-visible .name { outline: 2px solid white; outline-offset: 2px }
.ringer[aria-pressed="true"] .name { background: var(--gold); color: #2a1a02 }

@media (max-width: 640px) {
  .stage { --table-height: 50px; min-height: 320px }
  .words :global(h2) { font-size: 1.35rem }
  .words :global(p) { font-size: 0.9rem }
  .ringer { flex-basis: 88px }
  .above-table { padding: 0 }
  .name { min-width: 2.9em; font-size: 0.85rem }
}
