/* It always takes two lines, so that the skein doesn't move under the pointer when it changes. */
.caption { margin: 0; flex: none; height: 2.4em; font: italic 1.1rem / 1.2 var(--font-heading); color: #f0c25a; }
.patterns { display: grid; grid-template-columns: repeat(4, auto); gap: 6px; }
@media (max-width: 369px) { .patterns { grid-template-columns: repeat(2, 1fr); } }
.patterns-heading { display: flex; align-items: center; justify-content: space-between; gap: 8px; margin-bottom: 8px; }
h2 { margin: 0; font: 400 1rem var(--font-sans); color: #d6cdbc; }
