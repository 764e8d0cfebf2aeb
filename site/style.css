@import "stet/look";

@palette { color: #ffb85c; gray: cool }

:root {
  --abyss: #030814;
  --called: #ffb85c;
  --resting: #54ccff;
  --plankton: #84f078;
  --blood: #ff6f88;
  --famine: #b9a0ff;
  --font-heading: "Iowan Old Style", "Palatino Linotype", Palatino, "Liberation Serif", serif;
  color-scheme: dark;
}

body { background: var(--abyss) }

dt { color: var(--muted-foreground); font-size: 0.75rem; font-weight: 400; letter-spacing: 0.04em }

.hunted { color: var(--blood) }
.starved { color: var(--famine) }

.game {
  display: flex;
  flex-direction: column;
  height: 100dvh;
}

.game > header { display: flex; align-items: center; gap: 0.5rem; padding: 0.75rem 1.25rem 0 }

.stage { position: relative; flex: 1; min-height: 0 }
.stage canvas { position: absolute; width: 100%; height: 100%; cursor: pointer; touch-action: none }
