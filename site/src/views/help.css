.help { width: min(42rem, 100vw - 2rem); max-width: none; }
header { display: flex; align-items: center; justify-content: space-between; }
h2 { margin: 0; }
h3 { margin: 1.1rem 0 0; font-size: 1.05rem; }
p { margin: 0.65rem 0 0; }
.keys { display: grid; grid-template-columns: repeat(auto-fill, minmax(15rem, 1fr)); gap: 0 2rem; margin-top: 0.5rem; }
