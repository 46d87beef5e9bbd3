.atlas { width: min(58rem, 100% - 16px); max-width: none; }

ol {
  display: grid;
  grid-template-columns: repeat(auto-fill, minmax(min(12rem, 45%), 1fr));
  gap: 8px;
  margin: 0;
  padding: 0;
  list-style: none;
}

li { display: grid; margin: 0; }

li a {
  display: grid;
  align-content: start;
  padding: 5px;
  border: 2px solid transparent;
  border-radius: 14px;
  color: inherit;
  text-decoration: none;
}

li a:hover { background: #fffdf7; border-color: var(--line); }
li a[aria-current] { border-color: var(--ink); }
li svg { width: 100%; margin-bottom: 4px; border-radius: 9px; }
strong { font: 700 15px/1.25 var(--font-heading); }
small { display: flex; align-items: center; justify-content: space-between; font-size: 13px; }
