/* The slider overhangs by half a thumb, so that the thumb's center lines up with the squares. */
input { width: calc(100% + 16px); max-width: none; margin: 0 -8px; cursor: ew-resize; }
