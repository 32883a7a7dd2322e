.import { width: 50rem; padding-block-end: 0 }
form { grid-template-columns: minmax(0, 1fr) }
.fields { display: contents }
textarea { field-sizing: fixed; height: 7.5rem; white-space: pre }
.bad-rows { margin: 0; padding: 0; list-style: none; overflow-wrap: anywhere }
.said-new { flex: 1 0 100% }

/* A long preview scrolls under the buttons. */
footer { position: sticky; bottom: 0; z-index: 2; padding-block: 0.75rem 1rem; background: var(--popover) }
