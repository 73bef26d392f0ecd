.help { --column-width: 12rem; width: min(46rem, 100vw - 1rem); max-width: none }
h2 { outline: none; font-size: 1.6rem }
