.axis, .track { position: relative; margin-inline: 0.6rem }
.axis { height: 2.4rem; border-bottom: 1px solid var(--border) }

.axis span {
  position: absolute;
  width: 2.4rem;
  height: 100%;
  translate: -50%;
  background: linear-gradient(currentColor 0 0) bottom / 1px 0.35rem no-repeat;
  color: var(--muted-foreground);
  font-size: 0.72rem;
  line-height: 1.25;
  text-align: center;
}

.chain {
  display: grid;
  grid-template-columns: minmax(0, 1fr);
  gap: 0.7rem;
  margin: 0;
  padding: 0;
  list-style: none;
}

.chain + .chain { padding-top: 0.75rem; border-top: 1px solid var(--border) }
.caption { display: flex; gap: 0.4rem; align-items: center; width: 100%; text-align: start }
.caption:hover .title { text-decoration: underline }
select { width: auto; margin-block: 0.3rem; font-size: 0.85rem }
.title { flex: 1; min-width: 0 }
.when { color: var(--tone); font-size: 0.8rem; font-weight: 600; white-space: nowrap }
.move { display: block; color: var(--muted-foreground); text-align: end }

.track {
  height: 1.2rem;
  background: linear-gradient(var(--border) 0 0) center / 100% 1px no-repeat;
}

.track > span { position: absolute; top: 50%; translate: -50% -50% }

.track > .bar {
  height: 0.45rem;
  translate: 0 -50%;
  border-radius: 1rem;
  background: color-mix(in srgb, var(--tone) 40%, var(--paper));
}

.dot { width: 0.8rem; height: 0.8rem; border-radius: 50%; background: var(--tone) }
.diamond { width: 0.6rem; height: 0.6rem; rotate: 45deg; background: var(--foreground) }

.tick {
  display: flex;
  border: 1px solid;
  border-radius: 50%;
  background: var(--paper);
  color: var(--tone);
  font-size: 0.7rem;
}

.today { width: 2px; height: 100%; background: var(--flag) }
