.arrow-pad { position: absolute; inset: 0; pointer-events: none; }
.arrow-pad:focus::after {
  content: attr(aria-label); position: absolute; bottom: var(--label-bottom, 0); right: 0; z-index: 2; width: max-content; max-width: 80vw;
  padding: 2px 8px; border-radius: 4px; color: #f6ecd6; background: #000c;
}
