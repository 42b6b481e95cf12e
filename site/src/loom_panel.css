.weaving { display: flex; flex-direction: column; gap: 8px; min-width: 0; min-height: 0; container-type: inline-size; }

/* The loom is 310 ends across, so --end turns the scene's units into lengths. */
#loom { position: relative; flex: 1; container-type: inline-size; --end: calc(100cqw / 310); }

/* In a short window the loom shrinks, and keeps 180 ends of height, which leaves room for the cloth. */
@media (max-width: 899px) {
  #loom { flex: 1 0 auto; align-self: center; width: min(100%, max(130dvh, 300px)); aspect-ratio: 310 / 180; }
}

/* The input is wider than its scale by one thumb, so that the thumb's middle is over the width. */
.slider { position: absolute; top: calc(2 * var(--end)); height: calc(18 * var(--end)); }
.slider input {
  appearance: none; position: absolute; left: -10px; width: calc(100% + 20px); max-width: none;
  height: 100%; min-height: 0; margin: 0; padding: 0; background: none; cursor: ew-resize; touch-action: none;
  --brass: linear-gradient(#b3261c, #b3261c) center / 2px 100% no-repeat,
    linear-gradient(100deg, #fbe9b0, #d7a544 55%, #94671f);
}
.slider input::-webkit-slider-runnable-track { height: 100%; background: none; }
.slider input::-moz-range-track, .slider input::-moz-range-progress { background: none; }
.slider input::-webkit-slider-thumb {
  appearance: none; margin: 0; border: 0; width: 20px; height: calc(19 * var(--end)); border-radius: 4px 4px 10px 10px;
  background: var(--brass); box-shadow: 2px 3px 5px #0008;
}
.slider input::-moz-range-thumb {
  width: 20px; height: calc(19 * var(--end)); border: 0; border-radius: 4px 4px 10px 10px;
  background: var(--brass); box-shadow: 2px 3px 5px #0008;
}

/* tags.stet chooses the height that each hangs at, and counts on a tag being under 30 ends wide. */
.tag {
  position: absolute; top: calc(22 * var(--end) + var(--drop, 0px)); translate: -50%;
  min-width: 0; min-height: 0; height: auto; padding: 3px 5px; border: 0; border-radius: 9px 9px 3px 3px;
  font: 600 clamp(9px, 1.5cqw, 13px) / 1.2 var(--font-sans); color: #201708; background: #f0c25a;
  box-shadow: 1px 2px 4px #0009;
}
.tag.rows-4, .tag.rows-6 { background: #9cc8ec; }
.tag.drop-1 { --drop: 1.9em; }
.tag.drop-2 { --drop: 3.8em; }
.tag.drop-3 { --drop: 5.7em; }
/* The frame's tag has a square frame of its own, which shows whether or not it's chosen. */
.tag.framed { z-index: 1; border-radius: 0; box-shadow: 0 0 0 2px #4a2410, 0 0 0 4px #f0c25a, 1px 2px 4px 4px #0009; }
.tag:hover, .tag[aria-pressed="true"] { background: #fff8e8; }

.controls { display: flex; flex-wrap: wrap; align-items: center; justify-content: center; gap: 8px 16px; }
.controls, .report { padding-left: 7%; }
@media (max-width: 599px) {
  .controls, .report { padding-left: 0; }
  .tag { padding: 2px 3px; }
}
.stepper { display: flex; align-items: center; gap: 8px; }
.stepper span { min-width: 7.2em; text-align: center; font-variant-numeric: tabular-nums; }
.report { margin: 0; min-height: 1.5em; text-align: center; color: #d6cdbc; }
/* Where the longest report may need two lines, they're kept for it, so that nothing jumps. */
@container (max-width: 560px) { .report { min-height: 3em; } }
