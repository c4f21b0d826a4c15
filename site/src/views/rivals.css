.ratings:empty { margin-top: -12px }
.alert { margin: 0 0 8px }
ol { display: grid; grid-template-columns: auto 1fr auto; gap: 2px 10px; margin: 0; padding: 0 }

li {
  display: grid;
  grid-column: 1 / -1;
  grid-template-columns: subgrid;
  align-items: center;
  margin: 0;
  padding: 5px 8px;
  border-radius: var(--radius);
}

.drawn { box-shadow: inset 0 0 0 1px #b9ab8c }
strong { text-align: right }

.order { display: flex; gap: 6px; background: linear-gradient(var(--ink) 0 0) center / 100% 2px no-repeat; cursor: pointer }
.order span { padding: 2px 7px; border-radius: 12px; background: var(--gene); color: white; font-size: 12px; font-weight: 700 }

.gauge { height: 10px; overflow: clip; border-radius: 5px; background: var(--rule) }
.gauge span { display: block; height: 100%; background: var(--primary); transition: width 0.4s }
