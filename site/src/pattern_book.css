.caption { margin: 0; min-height: 1.4em; font: italic 1.1rem / 1.4 var(--font-heading); color: #f0c25a; }
.book { display: grid; grid-template-columns: repeat(4, auto); gap: 6px; }
.book-heading { display: flex; align-items: center; justify-content: space-between; gap: 8px; margin-top: 4px; }
h2 { margin: 0; font: 400 1rem var(--font-sans); color: var(--muted-foreground); }
