@import "stet/look";

@palette { color: #ffb85c; gray: cool }

:root {
  --abyss: #030814;
  color-scheme: dark;
}

body { background: var(--abyss) }

.game {
  display: flex;
  flex-direction: column;
  height: 100dvh;
}

.stage { position: relative; flex: 1; min-height: 0 }
.stage canvas { position: absolute; width: 100%; height: 100%; cursor: pointer; touch-action: none }
