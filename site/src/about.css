ol { display: grid; gap: 8px; margin: 0; padding-left: 1.3em }
h2, li, p { margin: 0 }
