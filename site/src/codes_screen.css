.slips { display: grid; grid-template-columns: repeat(auto-fill, minmax(14rem, 1fr)); gap: 0.5rem; padding: 0 }
li { display: grid; gap: 0.2rem; margin: 0; padding: 1rem; border: 1px dashed var(--input); break-inside: avoid }
.join-code { margin-block: 0.3rem; font-size: 1.4rem; font-weight: 600; color: var(--primary-text) }
