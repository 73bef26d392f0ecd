.link-to-copy { width: min(30rem, 100vw - 1rem); max-width: none }
h2 { font-size: 1.6rem }
textarea { width: 100%; height: 12rem; resize: none; word-break: break-all }
