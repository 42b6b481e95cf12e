@import "stet/look";
@palette { color: #e8b04a; gray: warm }

:root { color-scheme: dark; }
body { margin: 0; background: #1d2226; }
main { position: relative; isolation: isolate; height: 100dvh; display: grid; justify-content: center; padding: 16px; }
canvas { position: absolute; inset: 0; z-index: -1; width: 100%; height: 100%; }
#loom { width: min(95vw, 95dvh); }
