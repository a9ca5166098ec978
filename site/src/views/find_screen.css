header { --gap: 1rem; }
input { width: 8rem; height: 3rem; font-size: 1.6rem; font-weight: 700; }
.faces { display: grid; grid-template-columns: repeat(auto-fill, minmax(min(100%, 20rem), 1fr)); gap: 1rem; }
.verdict { margin: 0; }
