@import "stet/look";

@palette { color: #5b4bd6; gray: warm }

:root {
  --radius: 0.75rem;
  --font-size: 15px;
  --tint: color-mix(in oklab, var(--primary) 10%, var(--card));
  --stranded: light-dark(#fff1d0, #3d3014);
}

main section { border-top: 1px solid var(--border) }
.alert { max-width: none }
dialog.confirm p { white-space: pre-line; overflow-wrap: anywhere }

main.flow:has(.project-header) { --gap: 1rem; max-width: 96rem; padding-top: 1.25rem }
.shell:has(.project-header) > header { padding-inline: max(min(3vw, 2.5rem), 50vw - 45.5rem) }
.project-header { margin-bottom: 0.5rem }
.student-page { --gap: 1.5rem; width: 100%; max-width: 46rem; margin-inline: auto }
.student-page section { display: grid; gap: 0.75rem }
.student-page section > * { margin-block: 0 }
.short-form { max-width: 28rem }

.sign-in { width: 100%; max-width: 24rem; margin-inline: auto }
.signed-out { visibility: hidden }
.sign-in-again { width: 26rem; border: 0; background: none; box-shadow: none }
.sign-in-again[open] { display: grid; gap: 1rem }
.sign-in-again > .row { order: -1 }
.sign-in-again::backdrop { background: var(--background) }
fieldset[name=code] { display: contents }

.back { display: inline-flex; align-items: center; gap: 0.15rem; color: var(--muted-foreground); text-decoration: none }
.back:hover { color: var(--primary-text) }
.person { display: inline-flex; align-items: center; gap: 0.5rem; min-width: 0 }
.join-code { font-family: ui-monospace, monospace; letter-spacing: 0.06em; white-space: nowrap }
h1, h2, h3, .name { overflow-wrap: anywhere }

/* At this width, the look moves the nav to a bar along the bottom, which is 3.5rem high. */
@media (max-width: 48rem) {
  .toasts { --toasts-inset: auto 1rem calc(4.25rem + env(safe-area-inset-bottom)) auto }
}

@media print {
  .screen-only, .back, .shell > header { display: none }
}
