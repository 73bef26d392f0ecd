.trail { width: min(46rem, 100vw - 1rem); max-width: none }
h2 { font-size: 1.6rem }

ol {
  display: grid;
  grid-template-columns: repeat(auto-fill, minmax(9rem, 1fr));
  gap: 0.5rem;
  padding: 0;
  list-style: none;
}

li { margin: 0 }

a {
  --star-size: 1.2rem;
  display: grid;
  gap: 0.25rem;
  align-content: space-between;
  height: 100%;
  padding: 0.6rem 0.4rem;
  border: 2px solid #dcc9a0;
  border-radius: 0.7rem;
  background: #fffaf0;
  color: var(--ink);
  text-align: center;
  text-decoration: none;
}

a:hover, a[aria-current] { border-color: #b98a3c; background: #ffe9ad }
small { color: #8a4a1e }
strong { font: 700 1rem / 1.15 var(--font-heading) }
