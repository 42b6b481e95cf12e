.caption { margin: 0; min-height: 1.4em; font: italic 1.1rem / 1.4 var(--font-heading); color: #f0c25a; }
.book { display: grid; grid-template-columns: repeat(4, auto); gap: 6px; }
