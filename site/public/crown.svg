<svg xmlns="http://www.w3.org/2000/svg" viewBox="0 0 32 32"><path d="M5 27L2 8l9 7l5 -11l5 11l9 -7l-3 19z" fill="#f5c33b" stroke="#26170f" stroke-width="2" stroke-linejoin="round"/></svg>
