.line-form { width: min(26rem, 100vw - 1.5rem); max-width: none }
h2, p { margin: 0 }
input { width: 100%; min-width: 0 }
.limits { display: grid; grid-template-columns: repeat(2, minmax(0, 1fr)); gap: 0.9rem 0.75rem; align-items: start }

/* The last step's notice lies above any dialog, so on a short screen its Undo would cover Save. */
.line-form:has(.limits) { bottom: 4.75rem; max-height: calc(100dvh - 6.25rem) }

/* A refusal stays in sight, even if the form has to scroll. */
.alert { position: sticky; bottom: -1.25rem }

/* On a phone, a side's name goes above its figure, which would otherwise be cut off. */
@media (max-width: 460px) {
  .limits :global(.sides label) { flex-direction: column; align-items: stretch; gap: 0; height: auto; padding-top: 0.3rem }
  .limits :global(.sides input) { padding-inline: 0.6rem 0.2rem }
}
