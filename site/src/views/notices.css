.replanned ul { flex-basis: 100%; margin: 0; padding: 0; list-style: none }
.replanned li { margin-block: 0 4px }

/* A save can fail while the page is scrolled far down. */
.unsaved { position: sticky; top: 8px; z-index: 5 }
