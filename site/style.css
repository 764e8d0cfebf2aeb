@import "stet/look";

@palette { color: #ffb85c; gray: cool }

:root {
  --abyss: #030814;
  --called: #ffb85c;
  --resting: #54ccff;
  --plankton: #84f078;
  --blood: #ff6f88;
  --famine: #b9a0ff;
  --font-heading: "Iowan Old Style", "Palatino Linotype", Palatino, "Liberation Serif", serif;
  color-scheme: dark;
}

/* The look's surfaces are gray, and these make them the colors of deep water. */
.dark {
  --background: var(--abyss);
  --card: #0a1428;
  --popover: #0a1428;
  --muted: #142038;
  --secondary: #142038;
  --accent: #1b2a48;
  --border: #1f2d4a;
}

body { background: var(--abyss) }

h1, h2 { margin: 0; font-weight: 400 }
dt { color: var(--muted-foreground); font-size: 0.75rem; font-weight: 400; letter-spacing: 0.04em }

/* Without its margin, a question's title would overlap the detail below it. */
dialog > h2 { margin-bottom: 1rem }

.hunted { color: var(--blood) }
.starved { color: var(--famine) }

.game {
  display: flex;
  flex-direction: column;
  height: 100dvh;
  -webkit-user-select: none;
  user-select: none;
  -webkit-tap-highlight-color: transparent;
}

.game > header { display: flex; align-items: center; gap: 0.5rem; padding: 0.75rem 1.25rem 0 }

.stage { position: relative; flex: 1; min-height: 0 }
.stage canvas { position: absolute; width: 100%; height: 100%; cursor: pointer; touch-action: none; outline: none }

.tools { display: flex }

#strip { width: 100%; height: 68px }

@media (max-height: 32rem) {
  #strip { display: none }
}

@media (max-width: 40rem) {
  .game > header { gap: 0; padding: 0.5rem 0.25rem 0 0.75rem }
  .tools { flex-direction: column }
}
