.count {
  display: grid;
  grid-template-columns: repeat(7, minmax(0, 1fr));
  gap: 3px;
  margin-bottom: 0.4rem;
}

.weekday { color: var(--muted-foreground); font-size: 0.72rem; text-align: center }
.square { display: grid; min-height: 2.8rem; padding: 0.15rem 0.25rem; border-radius: 0.3rem }
time, small { color: inherit; font-size: 0.7rem }
strong, small { overflow: hidden; text-align: center; text-overflow: ellipsis; white-space: nowrap }
.outside { color: var(--muted-foreground) }
.origin { background: color-mix(in srgb, var(--met) 22%, transparent) }
.counted { background: color-mix(in srgb, var(--primary-text) 13%, transparent) }
.due { background: var(--primary); color: var(--primary-foreground) }

.skipped {
  background: repeating-linear-gradient(135deg, var(--desk) 0 4px, transparent 4px 8px);
  color: var(--muted-foreground);
}

.holiday { box-shadow: inset 0 0 0 1px var(--soon); color: var(--soon) }
