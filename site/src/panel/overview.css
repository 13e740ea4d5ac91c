ul { display: grid; gap: 12px }
ul:empty { display: none }

li {
  display: grid;
  grid-template-columns: minmax(0, 1fr) auto;
  align-items: start;
  gap: 3px 10px;
  margin: 0;
}

li > b { font-weight: 600; overflow-wrap: anywhere }
li > :nth-child(even) { justify-self: end }
#suggestions:focus { outline: none }
