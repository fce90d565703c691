.cards { display: grid; grid-template-columns: repeat(auto-fill, minmax(min(100%, 22rem), 1fr)); gap: 1rem }
.class-card { background: linear-gradient(var(--tint), var(--card) 6rem) }
.class-card h2 { font-size: 1.3rem }
