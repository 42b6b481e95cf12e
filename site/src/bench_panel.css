.bench-panel { flex: 1; min-height: 0; display: flex; flex-direction: column; justify-content: center; gap: 10px; }
.toolbar { display: flex; flex-wrap: wrap; align-items: center; justify-content: center; gap: 8px; }
.toolbar select { width: auto; }

/* The bench is 219 ends by 250, and as large as fits. --end turns the scene's units into lengths. */
.bench-room { width: 100%; aspect-ratio: 219 / 250; min-height: 0; container-type: size; display: grid; place-items: center; }
#bench {
  --end: min(100cqw / 219, 100cqh / 250);
  position: relative; width: calc(219 * var(--end)); height: calc(250 * var(--end));
}

#skein {
  position: absolute; left: calc(18 * var(--end)); top: calc(22 * var(--end));
  width: calc(183 * var(--end)); height: calc(128 * var(--end));
  cursor: crosshair; touch-action: none; user-select: none; --label-bottom: -2.2em;
}

/* The warning lies just above the skein, where there's no control, and where a phone shows it too. */
.unsaved {
  position: absolute; inset: auto 0 calc(229 * var(--end)); margin: 0; padding: var(--end);
  border-radius: 6px; font-size: clamp(10px, 7.5 * var(--end), 16px); line-height: 1.2; text-align: center;
  color: #fff8e8; background: #8c1f17;
}
.unsaved b { display: block; }

/* Each button lies over a jar that the scene draws. */
.jars {
  position: absolute; left: calc(13.5 * var(--end)); top: calc(198 * var(--end));
  width: calc(192 * var(--end)); height: calc(51 * var(--end));
  display: grid; grid-template-columns: repeat(4, minmax(0, 1fr));
}
.jars button {
  display: flex; align-items: end; justify-content: center; height: 100%; padding: 0; opacity: 1;
  border-radius: 12px; font-size: clamp(11px, 6.6 * var(--end), 17px); line-height: calc(13 * var(--end)); font-weight: 600;
  color: #f6ecd6; text-shadow: 0 1px 3px #000;
}
.jars button:hover { background: radial-gradient(closest-side, #fff3, #fff0); }
