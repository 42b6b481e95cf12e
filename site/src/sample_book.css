.keeping { display: flex; flex-wrap: wrap; justify-content: center; gap: 8px; }
@media (min-width: 600px) { .keeping { padding-left: 7%; } }

/* A full book is many screens long on a phone, so Close stays in view. */
.wide-sheet { padding-top: 0; scroll-padding-top: 5rem; }
header { position: sticky; top: 0; z-index: 1; padding: 16px 0 8px; background: inherit; }

.samples { display: grid; grid-template-columns: repeat(auto-fill, minmax(min(270px, 100%), 1fr)); gap: 16px; outline: none; }
article { display: grid; grid-template-columns: minmax(0, 1fr); gap: 8px; min-width: 0; padding: 12px; border: 1px solid var(--border); border-radius: var(--radius); }
article p { margin: 0; }
input { max-width: none; }
.offers { display: grid; grid-template-columns: auto auto; gap: 6px; }
canvas { justify-self: center; }
