@import "stet/look";

@palette { color: #b4496b; gray: warm }

html, body { margin: 0; height: 100%; overflow: hidden; background: #3a332e; }
canvas { position: fixed; inset: 0; width: 100%; height: 100%; touch-action: none; }
main > .alert { position: fixed; inset: 40% 0 auto; width: fit-content; margin: auto; }
