@import "stet/look";

@palette { color: #b4492a; gray: warm }

:root {
  --radius: 6px;
  --font-heading: "Iowan Old Style", "Palatino Linotype", Palatino, Georgia, serif;
  --ledge: light-dark(#2c7a3f, #7fd08f);
  --narrow-ledge: light-dark(#c2255c, #ff8fb3);
  --cramped-ledge: light-dark(#6741d9, #b9a4ff);
  --fresh: light-dark(#0099a8, #5ff5e6);
  --paper: light-dark(#faf4e8, #211b18);
}

/* The stone gets paler with each generation. */
.generation-0 { --stone: #c8693c }
.generation-1 { --stone: #e39a55 }
.generation-2 { --stone: #f4c67f }
.generation-3 { --stone: #fde9b8 }
.generation-4 { --stone: #fffaf0 }

.studio { display: grid; grid-template-rows: auto minmax(0, 1fr); height: 100dvh; background: var(--paper) }

.studio > header {
  display: flex;
  flex-wrap: wrap;
  align-items: center;
  justify-content: space-between;
  gap: 8px 16px;
  padding: 10px 16px;
  border-bottom: 1px solid var(--border);
}

.studio hgroup { display: flex; flex-flow: row wrap; align-items: baseline; gap: 0 16px }
.studio h1 { font-size: 1.5rem }
.studio main h2 { margin: 0; font-size: 1.05rem }

.studio > main {
  display: grid;
  grid-template: minmax(0, 1fr) / minmax(0, 5fr) minmax(0, 6fr) 310px;
}

.studio aside { display: grid; align-content: start; gap: 18px; padding: 16px; overflow-y: auto }
.studio aside section { display: grid; grid-template-columns: minmax(0, 1fr); align-content: start; gap: 8px }
.toolbar { --gap: 4px }

/* On smaller screens the settings go below, and the pad and the elevation stay in view together. */
@media screen and (max-width: 1000px) {
  .studio { display: block; height: auto }
  .studio hgroup p { display: none }
  .studio > main { grid-template: clamp(340px, 100dvh - 60px, 720px) auto / repeat(2, minmax(0, 1fr)) }
  .studio aside { grid-column: 1 / -1; grid-template-columns: repeat(auto-fit, minmax(250px, 1fr)); gap: 24px }
}

@media screen and (max-width: 600px) {
  .studio > header { padding: 6px 12px; gap: 4px }
  .studio h1 { font-size: 1.1rem }
  .toolbar .word { display: none }
  .toolbar { --gap: 0px }
  .studio > main { grid-template: 34svh calc(max(62svh, 400px) + 1.2rem) auto / minmax(0, 1fr) }
}

/* A printout is one sheet, with only the elevation on it. */
@media print {
  @page { margin: 12mm }
  .studio { display: block; height: auto; background: none }
  .studio > main { display: block }
  .studio > header, .studio aside, .studio main > .drawing-board { display: none }
  .stage { height: 99vh }
}
