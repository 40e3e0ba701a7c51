.habits {
  display: grid;
  grid-column: 1 / -1;
  grid-template-columns: repeat(auto-fit, minmax(min(22rem, 100%), 1fr));
  gap: 1.75rem 2.5rem;
  margin: 1.5rem 0 0;
  padding: 0;
  list-style: none;
}

.habits li { margin: 0; padding-left: 1.1rem; border-left: 3px dashed var(--pencil); }
.habits h3 { margin: 0 0 0.25rem; font-size: 1.5rem; color: var(--pencil); }
.evidence { display: flex; flex-wrap: wrap; gap: 0.1rem 1rem; margin-top: 0.4rem; }
.evidence button { font-size: 0.85rem; text-align: left; white-space: normal; }

.gallery {
  display: grid;
  grid-template-columns: repeat(auto-fill, minmax(min(15rem, 45%), 1fr));
  gap: 0.75rem;
  margin-top: 2rem;
}

.thumbnail {
  display: flex;
  flex-direction: column;
  gap: 0.1rem;
  align-items: stretch;
  justify-content: start;
  padding: 0.9rem 1rem;
  border: 1px solid var(--rule);
  border-radius: 10px;
  background: var(--sheet);
  font-size: 0.9rem;
  text-align: left;
  white-space: normal;
}

.thumbnail:hover { border-color: var(--muted-foreground); }
.thumbnail .hit { color: var(--success); }
.thumbnail .miss { color: var(--pencil); }

.miniature { position: relative; height: 7rem; margin: 0.5rem 0; }
.miniature .line { stroke-width: 2px; }
.miniature .line.drawn { stroke-dasharray: 4; }
.miniature .unknown { display: grid; place-items: center; font: 2rem var(--font-heading); color: var(--pencil); }

.signature { max-width: 24rem; margin: 2rem auto 0; }
.signature p { margin: 0.25rem 0 0; font-size: 0.9rem; }

.parting { display: flex; flex-wrap: wrap; gap: 0.75rem; justify-content: center; margin-top: 1rem; }
