.projects a { color: inherit; font-weight: 600; text-decoration: none }
.projects li { position: relative }
.projects li:hover a { color: var(--primary-text); text-decoration: underline }

/* The whole row follows its link. */
.projects a::after { position: absolute; inset: 0; content: "" }
