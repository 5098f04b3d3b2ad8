.suggest { width: 100%; margin-top: 8px }

.offers {
  margin: 8px -6px 0;
  padding: 4px 10px 6px;
  border: 1.5px dashed var(--offer);
  border-radius: var(--radius);
  outline: none;
}

header { display: flex; align-items: center; justify-content: space-between; margin-right: -6px }
h3 { margin: 0; color: var(--offer); font-size: 0.93rem }
p { margin: 4px 0 }

.offer {
  display: grid;
  grid-template-columns: 20px 1fr auto;
  gap: 8px;
  align-items: start;
  padding: 5px 0;
}

strong { font-size: 0.93rem }
small { display: block; color: var(--muted-foreground); font-size: 0.93rem }

.letter {
  border-radius: 50%;
  background: var(--offer);
  color: var(--card);
  font-size: 12px;
  font-weight: 700;
  line-height: 20px;
  text-align: center;
}
