.outline { display: grid; grid-template-columns: minmax(0, 1fr); gap: 0.5rem }
header { display: flex; align-items: center; gap: 0.35rem }
h2 { margin-right: auto }

.outline :global([role="tree"]) { border: 0; background: none; margin-inline: -0.5rem }
@media screen { .outline :global([role="tree"]) { max-height: 55vh } }

.device-row { display: flex; flex: 1; align-items: center; gap: 0.4rem; min-width: 0 }
.device-row :global(.symbol) { flex: none; width: 19px; color: var(--muted-foreground) }
.name { overflow: hidden; text-overflow: ellipsis; white-space: nowrap }

.setting {
  display: flex;
  align-items: center;
  gap: 0.25rem;
  margin-left: auto;
  color: var(--muted-foreground);
  font-variant-numeric: tabular-nums;
  white-space: nowrap;
}
