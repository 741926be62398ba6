/* The look would cut this to one line. */
.set-aside { color: var(--open); white-space: normal; }
