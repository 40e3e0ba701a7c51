.pad { position: absolute; inset: 0; cursor: crosshair; }

/* A finger draws on and around the shaded part, and can still scroll the page by the rest. */
.no-scrolling { position: absolute; inset: 0; margin: 0 -1rem 0 -1.5rem; touch-action: none; }

.blank { position: absolute; inset-block: 0; border-left: 1px dashed var(--pencil); opacity: 0.3; }

.line.drawn { stroke-dasharray: 7 6; stroke-width: 3px; }
.dot.guess { width: 7px; height: 7px; }
.dot.current { width: 13px; height: 13px; z-index: 1; }

.invitation {
  position: absolute;
  inset: 0;
  display: flex;
  flex-wrap: wrap;
  gap: 0.4rem;
  place-content: center;
  align-items: center;
  font: italic clamp(1.1rem, 3vw, 1.7rem) / 1.2 var(--font-heading);
  text-align: center;
  color: var(--pencil);
}

.plot:has(.invitation) .last-known { animation: beckon 1.8s ease-out infinite; }

@keyframes beckon {
  from { box-shadow: 0 0 0 0 var(--pencil); }
  to { box-shadow: 0 0 0 16px transparent; }
}

@media (prefers-reduced-motion: reduce) {
  .plot:has(.invitation) .last-known { animation: none; }
}

.controls { display: flex; flex-wrap: wrap; gap: 0.5rem; align-items: center; justify-content: end; margin-top: 0.75rem; }
.guidance { flex: 1 1 18rem; font-size: 0.95rem; }
.guidance p { margin: 0; }
.key-help { display: none; font-size: 0.8rem; color: var(--muted-foreground); }
figure:has(.pad:focus-visible) .key-help { display: block; }
