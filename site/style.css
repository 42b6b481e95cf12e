@import "stet/look";
@palette { color: #e8b04a; gray: warm }

:root { color-scheme: dark; --font-size: 14px; --font-heading: "Iowan Old Style", Palatino, Georgia, serif; }
body { margin: 0; background: #1d2226; }

/* The canvas lies behind everything, and draws each thing where its element is. */
canvas { position: absolute; inset: 0; z-index: -1; width: 100%; height: 100%; }

main {
  position: relative; isolation: isolate; height: 100dvh; padding: 12px 20px; background: none;
  display: grid; grid-template-columns: min(95vw, 95dvh); justify-content: center;
}
