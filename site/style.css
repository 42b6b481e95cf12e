@import "stet/look";
@palette { color: #e8b04a; gray: warm }

:root { color-scheme: dark; --font-size: 14px; --font-heading: "Iowan Old Style", Palatino, Georgia, serif; }
body { margin: 0; background: #1d2226; }

/* The canvas lies behind everything, and draws each thing where its element is. */
main > canvas { position: absolute; inset: 0; z-index: -1; width: 100%; height: 100%; }

/* The bench, the loom and the bolt stand side by side, and grow with the window's height. */
main {
  --height: max(100dvh, 600px);
  position: relative; isolation: isolate; height: var(--height); padding: 14px 20px; background: none;
  display: grid; justify-content: center; gap: 12px;
  grid-template: 100% / minmax(350px, min(29vw, 0.54 * var(--height))) minmax(0, var(--height))
    min(9vw, 0.15 * var(--height));
}

.dyeing { display: flex; flex-direction: column; gap: 8px; min-height: 0; }
.dyeing > header { display: flex; align-items: center; justify-content: space-between; gap: 8px; }
h1 { margin: 0; font: italic 400 clamp(1.6rem, 2.1vw, 2.4rem) / 1.2 var(--font-heading); color: #f6ecd6; }

#bolt { position: relative; }
.no-gpu { position: fixed; top: 40%; left: 50%; translate: -50%; }

/* In a narrow window the loom comes first, with the bench below it. */
@media (max-width: 899px) {
  main {
    height: auto; min-height: 100dvh; padding: 12px; gap: 8px 6px;
    grid-template: auto minmax(min(85dvh + 44px, 100vw + 174px), auto) auto auto auto / minmax(0, 1fr) 12%;
  }
  .dyeing { display: contents; }
  .dyeing > * { grid-column: 1 / -1; justify-self: center; width: min(100%, 480px); }
  .dyeing > header { grid-row: 1; width: 100%; }
  .weaving { grid-area: 2 / 1; }
  #bolt { grid-area: 2 / 2; }
}

dialog { width: min(44rem, 100% - 2rem); max-width: none; }
dialog h2:focus-visible { outline: none; }
dialog p { color: inherit; overflow-wrap: anywhere; }
dl.shortcuts { display: grid; grid-template-columns: repeat(auto-fit, minmax(12rem, 1fr)); column-gap: 2rem; }

/* The sample book and its plans. */
dialog.wide-sheet { width: min(1260px, 100% - 1rem); overscroll-behavior: contain; }
.wide-sheet > header { display: flex; flex-wrap: wrap; align-items: center; gap: 8px 12px; margin-bottom: 12px; }
.wide-sheet > header h2 { flex: auto; min-width: 0; margin: 0; overflow-wrap: anywhere; }

/* Where a notice would cover the buttons under the loom, it goes over the title. */
@media (min-width: 480px), (max-height: 699px) {
  .toasts.over-workshop { --toasts-inset: 0.5rem auto auto 1rem; }
}
