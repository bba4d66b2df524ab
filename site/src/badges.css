/* This one has a name in it. */
.kept { display: block; max-width: 100%; overflow-x: clip; text-overflow: ellipsis; white-space: normal }
