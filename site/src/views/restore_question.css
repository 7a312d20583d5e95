/* A long list scrolls by itself, so that the question and its buttons stay in sight. */
.widenings { display: grid; gap: 0.5rem; max-height: 40dvh; padding: 0.25rem; overflow-y: auto; overflow-wrap: anywhere }

b { font-weight: 600 }
