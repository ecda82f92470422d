.verdict { --drawing-size: 8rem; position: sticky; top: 5rem; justify-items: center; align-items: center; text-align: center }
.verdict > :global(svg) { width: 8rem; opacity: 0.35 }
