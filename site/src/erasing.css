.erasing { display: contents }

/* "Erase" keeps to its own half of the window, whatever the font. */
.erasing :global(.confirm-buttons) { flex-wrap: nowrap; justify-content: space-between }
.erasing :global(.confirm-buttons .danger) { max-width: calc(50% - 24px) }
.erase-on-left :global(.confirm-buttons) { flex-direction: row-reverse }
