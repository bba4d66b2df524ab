/* The label may end in a long name, which the dialog's title gives in full. */
button { max-width: 100% }
button span { overflow: hidden; text-overflow: ellipsis }
