@import "stet/look";

@palette { color: #b4496b; gray: warm }

html, body { margin: 0; height: 100%; overflow: hidden; background: #3a332e; }
canvas { position: fixed; inset: 0; width: 100%; height: 100%; touch-action: none; }
main > .alert { position: fixed; inset: 40% 0 auto; width: fit-content; margin: auto; }
canvas { cursor: crosshair; }
canvas.grab { cursor: grab; }

.panel {
  border-radius: 14px;
  color: #33271f;
  background: rgb(255 250 241 / 92%);
  box-shadow: 0 2px 10px rgb(20 10 0 / 35%);
  pointer-events: auto;
}

main > footer {
  position: fixed;
  inset: auto 10px 10px;
  display: grid;
  gap: 6px;
  justify-items: center;
  pointer-events: none;
}

.toolbar { display: flex; flex-wrap: wrap; gap: 2px; align-items: center; justify-content: center; padding: 5px; }
.toolbar .icon[aria-pressed=true] { color: var(--primary-foreground); background: var(--primary); }
