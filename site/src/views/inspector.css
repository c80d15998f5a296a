.inspector p { margin: 0 }
.settings {
  display: grid;
  grid-template-columns: 90px minmax(0, 1fr);
  gap: 10px 6px;
  margin-top: 10px;
}
.whole { grid-column: 1 / -1 }
label { white-space: nowrap }
.tag { display: grid; gap: 5px }
.tag > span { font-weight: 500 }
