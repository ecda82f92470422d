/* A change may be to no more than a space or a line break. */
.as-written { white-space: pre-wrap; overflow-wrap: anywhere }

/* A table can't squeeze this below its longest word, unless that's too long to be a real one. */
.whole-words { display: inline-block; max-width: 12rem; overflow-wrap: break-word }

.list div { min-width: 0; overflow-wrap: anywhere }
.list :global(small) { white-space: normal }
