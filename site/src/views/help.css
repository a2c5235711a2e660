.help { width: min(42rem, 100vw - 2rem); max-width: none; }
header { display: flex; align-items: center; justify-content: space-between; }
h2, h3, p { margin: 0; }
.keys { display: grid; grid-template-columns: repeat(auto-fill, minmax(15rem, 1fr)); gap: 0 2rem; }
