@import "stet/look";
@palette { color: #e8b04a; gray: warm }

:root { color-scheme: dark; --font-size: 14px; --font-heading: "Iowan Old Style", Palatino, Georgia, serif; }
body { margin: 0; background: #1d2226; }

/* The canvas lies behind everything, and draws each thing where its element is. */
canvas { position: absolute; inset: 0; z-index: -1; width: 100%; height: 100%; }

main {
  position: relative; isolation: isolate; height: 100dvh; padding: 12px 20px; background: none;
  display: grid; grid-template: 100% / minmax(350px, min(29vw, 54dvh)) minmax(0, 100dvh) min(9vw, 15dvh);
  justify-content: center; gap: 12px;
}

.dyeing { display: flex; flex-direction: column; gap: 10px; min-height: 0; }
.dyeing header { display: flex; align-items: center; justify-content: space-between; gap: 8px; }
h1 { margin: 0; font: italic 400 1.65rem / 1.2 var(--font-heading); color: #f6ecd6; }
