.name-field { width: 100%; min-width: 8rem; padding-inline: 0.4rem; font: inherit; color: inherit; text-overflow: ellipsis }
.name-field:not(:hover, :focus) { border-color: transparent; background: none; box-shadow: none }

/* A dialog may be written in a table's cell, whose text styles it would inherit. */
form { text-align: start; white-space: normal }
