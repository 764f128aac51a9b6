.frame-bar { position: relative; height: 14px; min-width: 9rem }

.segment { position: absolute; inset-block: 0; min-width: 2px; box-sizing: border-box }
.segment.fill-earlier { inset-block: -6px auto }

.fill-handles { background: color-mix(in srgb, var(--tone) 26%, transparent); border-radius: 3px }
.fill-used { background: var(--tone); border-radius: 2px }
.fill-missing {
  border: 1px solid var(--destructive);
  background: repeating-linear-gradient(-45deg, var(--destructive) 0 1.5px, var(--background) 1.5px 5px);
}

.bar-key {
  display: flex;
  flex-wrap: wrap;
  gap: .25rem 1rem;
  font-size: .8rem;
  color: var(--muted-foreground);
}

.bar-key span { display: inline-flex; align-items: center; gap: .4rem }
i { width: 18px; height: 10px }
.fill-earlier { height: 2px; background: var(--muted-foreground) }
