.frame { position: relative; padding-top: var(--above, 0) }

/* This lets the window scroll as far as the grid needs, and takes no room in the layout. */
.frame::after { content: ""; position: absolute; top: 0; width: 1px; height: var(--reach, 0) }

/* A scrollbar that came or went would move the grid sideways. */
:global(html):has(.frame) { scrollbar-gutter: stable }
