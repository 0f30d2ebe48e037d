/* A notice has the bird's name in it, which may be too long for a line. */
.notices :global(.toast) { overflow-wrap: anywhere }

/* A pile scrolls, and so stays clear of the next question. The widget has inline styles to override. */
.pile { max-height: var(--pile-height) !important; overflow-y: auto !important; scrollbar-width: thin }

@media (pointer: coarse) {
  .pile :global(button) { min-height: 40px }
}
