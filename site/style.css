@import "stet/look";

@palette { color: #f2bd5b; gray: cool }

/* The page is a chapel at night, so it's dark whatever the device prefers. */
:root.dark {
  --font-heading: "Iowan Old Style", "Palatino Linotype", Palatino, Georgia, "Liberation Serif", serif;
  --font-size: 15px;
  --radius: 10px;
  --background: #0d1022;
  --foreground: #f3eee4;
  --card: #161a33;
  --popover: #1b2040;
  --muted: #222849;
  --secondary: #262d54;
  --accent: #303967;
  --muted-foreground: #a9afcf;
  --border: #2c3359;
  --gold: #f7c766;
  --blue: #4a5cb0;
  --covered: #a596b8;
  --right: #7fdcaa;
  --wrong: #ff9a90;
}

.page {
  display: grid;
  gap: 14px;
  max-width: 1180px;
  margin-inline: auto;
  padding: 14px 20px 20px;
}

.page > * { min-width: 0 }

h1, h2 { font-family: var(--font-heading); font-weight: 500; letter-spacing: 0 }
h1 { margin: 0 auto 0 0; font-size: 1.6rem }

@media (max-width: 640px) {
  .page { padding-inline: 10px }
  h1 { font-size: 1.3rem }
}

.page > header { display: flex; flex-wrap: wrap; align-items: center; gap: 6px 10px; min-height: 36px }

/* The row of buttons under the stage. */
.controls { display: flex; flex-wrap: wrap; align-items: center; justify-content: center; gap: 10px 28px }
.controls .row { --gap: 8px; justify-content: center }
.controls :is(button, select) { width: auto; min-height: 44px }
.controls .primary { min-width: 15rem; background: var(--gold); color: #2a1a02; font-size: 1.05rem; font-weight: 600 }
.controls .sounding { border-color: var(--gold); color: var(--gold); opacity: 1 }

@media (max-width: 640px) {
  .controls > *, .controls .row > * { flex: 1 1 auto }
  .controls .row { --gap: 6px; flex-wrap: nowrap; width: 100% }
  .controls .row > button { padding-inline: 4px; font-size: 0.9rem }
}

/* The picture of the sound, and the panel beside it. */
.panels { display: grid; grid-template-columns: minmax(0, 1fr) 21rem; gap: 14px; min-height: 276px }
.panel { display: flex; flex-direction: column; gap: 8px; min-width: 0; padding: 14px 18px; border: 1px solid var(--border); border-radius: 14px; background: var(--card) }
.panel > header { display: flex; flex-wrap: wrap; align-items: center; justify-content: space-between; gap: 4px 12px; min-height: 30px }
.panel h2 { margin: 0; font-size: 1.2rem }
.panel p { max-width: none; color: var(--muted-foreground); font-size: 0.9rem }

@media (max-width: 860px) {
  .panels { grid-template-columns: minmax(0, 1fr) }
  .panel { padding-inline: 12px }
}

dialog > header { display: flex; align-items: center; justify-content: space-between; gap: 12px }
dialog h2 { margin: 0; font-size: 1.4rem }
dialog.help { width: 38rem }
dialog.review { width: 1120px; max-width: calc(100vw - 16px) }
