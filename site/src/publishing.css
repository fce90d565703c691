.final-teams { display: grid; grid-template-columns: repeat(auto-fill, minmax(13rem, 1fr)); gap: 0.75rem }
.team { align-content: start; break-inside: avoid }
h2 .badge { padding: 0.25rem 0.75rem; font-size: 1rem }
ul { display: grid; gap: 0.6rem; margin: 0; padding: 0; list-style: none }
li { margin: 0 }
