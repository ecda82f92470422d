.wanted { display: grid; align-items: start; gap: 1rem 2.5rem; padding: 1rem }
@media (min-width: 50rem) { .wanted { grid-template-columns: 22rem 1fr } }

.wanted > * { margin: 0 }
.list > li { flex-wrap: wrap }
.list > li:first-child { border-top: 0; padding-top: 0 }
.list > li:last-child { border-bottom: 0 }
.asker { flex: 1 1 14rem; overflow-wrap: anywhere }
.asker .message, .asker > :global(.changed) { margin-top: 0.4rem }
