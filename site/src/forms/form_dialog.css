/* A long form scrolls under its buttons. */
.long { padding-bottom: 0; scroll-padding-bottom: 5rem; }
.long footer { position: sticky; bottom: 0; z-index: 5; padding-bottom: 1rem; background: var(--popover); }

/* The button that removes something stands apart from the others. */
footer > .remove { margin-inline-end: auto; color: var(--destructive); }
