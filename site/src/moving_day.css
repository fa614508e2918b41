/* It has to be there before it speaks, but takes no room in the form until then. */
[role="status"]:empty { position: absolute }
[role="status"] > p { margin: 0 }
