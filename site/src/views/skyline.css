figure { margin: 0 }
.city { display: flex }

.building {
  display: block;
  flex: none;
  min-width: 0;
  height: 10.4rem;
  padding: 0;
  border: 0;
  border-radius: 0;
  background: none;
  container-type: inline-size;
}

.floors {
  display: flex;
  flex-direction: column-reverse;
  height: 8.4rem;
  border-bottom: 4px solid var(--border);
}

.building:hover .floors { filter: brightness(1.1) }
.building[aria-pressed="true"] .floors { border-color: var(--foreground) }
.building[aria-pressed="true"] .name { color: var(--foreground); font-weight: 600 }

.floor {
  flex: none;
  margin-inline: min(1.5px, 8cqw);
  border-bottom: 1px solid var(--card);
  border-radius: 3px;
  transition: background-color 0.5s, height 0.3s;
}

.paid { background-color: var(--encoding) }

.floor.paid {
  background-image: conic-gradient(from 90deg at 7px 8px, #fff4 25%, transparent 0);
  background-position: -3px -4px;
  background-size: 12px 14px;
}

.avoidable {
  background-color: var(--encoding-wash);
  background-image: repeating-linear-gradient(135deg, var(--encoding) 0 1px, transparent 0 6px);
}

.saved { outline: 1px dashed color-mix(in srgb, var(--muted-foreground) 55%, transparent); outline-offset: -1px }

.name {
  display: block;
  height: 2rem;
  padding-top: 0.2rem;
  overflow: hidden;
  color: var(--muted-foreground);
  font-size: 0.7rem;
  line-height: 0.85rem;
  text-align: center;
  text-overflow: ellipsis;
  white-space: normal;
}

@container (max-width: 2.8rem) {
  .name { visibility: hidden }
}

figcaption, .key { display: flex; flex-wrap: wrap; gap: 0.2rem 1rem; margin: 0; color: var(--muted-foreground); font-size: 0.8rem }
figcaption > :first-child { margin-inline-end: auto }
i { display: inline-block; width: 0.8rem; height: 0.8rem; margin-inline-end: 0.3rem; border-radius: 2px; vertical-align: -0.1rem }

@media (prefers-reduced-motion) {
  .floor { transition: none }
}
