.teaser { display: grid; grid-template-columns: minmax(0, 1fr); gap: 0.3rem; margin: 0; }
p { margin: 0.2rem 0 0; font-size: 0.82rem; font-weight: 600; }
