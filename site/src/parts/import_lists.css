/* A change may be to no more than a space or a line break. */
.as-written { white-space: pre-wrap; overflow-wrap: anywhere }
