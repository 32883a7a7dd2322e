.scatter { color: var(--muted-foreground); font-size: 0.85em; font-weight: 400; white-space: nowrap }

.verdict {
  display: inline-block;
  padding: 0.1rem 0.55rem;
  border: 1px solid transparent;
  border-radius: 1rem;
  background: color-mix(in srgb, var(--tone) 11%, transparent);
  color: var(--tone);
  font-size: 0.78rem;
  font-weight: 600;
  white-space: nowrap;
}
.verdict[data-verdict="provisional"] { border: 1px dashed var(--tone); background: none }

.track { position: relative; display: block; height: var(--track-height, 1.1rem); min-width: 6rem }
.track > span { position: absolute; inset-block: 0; box-sizing: border-box; min-width: 2px; border-radius: 3px }
.track > .zero { inset-block: -0.25rem; min-width: 1px; background: var(--muted-foreground); opacity: 0.5 }
.track > .solid { background: var(--tone, var(--primary)) }
.track > .outline,
.track > .solid[data-verdict="provisional"] { border: 1.5px dashed var(--tone, var(--muted-foreground)); background: none }
.track > .lost { background: repeating-linear-gradient(135deg, var(--loss) 0 2px, transparent 2px 6px) }
.track > .band { inset-block: -0.25rem; background: color-mix(in srgb, var(--noise) 20%, transparent) }

.track > .whisker {
  inset-block: 25%;
  border-inline: 2px solid var(--foreground);
  border-radius: 0;
  background: linear-gradient(var(--foreground), var(--foreground)) center / 100% 2px no-repeat;
}
