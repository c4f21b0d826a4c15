.forms { display: inline-flex; flex-wrap: wrap; gap: 3px }
.forms.square { display: grid; grid-template-columns: 1fr 1fr }

.form {
  min-width: 5.9em;
  padding: 1px 4px;
  border-radius: 6px;
  background: color-mix(in srgb, var(--gene) 7%, white);
  color: var(--gene);
  font-size: var(--chip-size, 12px);
  font-weight: 500;
  line-height: 1.5;
  text-align: center;
  white-space: nowrap;
}

.form.silly { background: var(--gene); color: white; font-weight: 700 }

@media (max-width: 560px) {
  .forms { display: inline-grid; grid-template-columns: 1fr 1fr }
}
