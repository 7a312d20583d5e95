h2 { font-size: 1.35rem }

hgroup p { overflow-wrap: anywhere }

.side-by-side { display: grid; grid-template-columns: repeat(auto-fit, minmax(10rem, 1fr)); gap: 1rem; align-items: start }
