.form-dialog { width: 40rem; max-width: calc(100vw - 1rem); }
form { max-width: none; }
h2, .problem { margin: 0; }
