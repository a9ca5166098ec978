.order p { margin: 0 0 0.4rem; }
.colors { display: grid; grid-template-columns: repeat(auto-fill, minmax(8.2rem, 1fr)); gap: 0.3rem; }
.colors :global(li) { padding: 0 0.3rem 0 0; gap: 0; }
.choice { display: flex; gap: 0.4rem; align-items: center; }
.unused { opacity: 0.45; }
.more { min-height: 2.25rem; text-decoration: underline; }
