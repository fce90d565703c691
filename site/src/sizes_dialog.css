.steppers { display: grid; grid-template-columns: repeat(auto-fill, minmax(11rem, 1fr)); gap: 0.5rem }
.stepper { --gap: 0.25rem; padding: 0.3rem 0.3rem 0.3rem 0.75rem; border: 1px solid var(--border); border-radius: var(--radius) }
output { min-width: 1.5rem; font-weight: 700; text-align: center }
