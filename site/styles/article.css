.article { max-width: 60rem; margin: 0 auto; padding: 0 1rem 5rem; overflow-wrap: break-word; }

.opening { max-width: 46rem; margin: 2.5rem auto 0; text-align: center; }
.opening h1 { font-size: clamp(2.2rem, 6vw, 3.2rem); line-height: 1.05; letter-spacing: -0.02em; }
.opening p {
  max-width: 40rem;
  margin: 1rem auto 0;
  font: 1.25rem/1.5 var(--font-heading);
  color: var(--muted-foreground);
  white-space: pre-line;
}

.article > section { margin-top: 4rem; outline: none; scroll-margin-top: 4.5rem; }

.prose { max-width: 42rem; margin: 0 auto; }
.prose h2 { margin: 0.2rem 0 0.6rem; font-size: clamp(1.6rem, 4vw, 2rem); line-height: 1.15; }
.prose p:not(.kicker) { font: 1.2rem/1.55 var(--font-heading); white-space: pre-line; }

.kicker {
  font: 700 0.75rem/1.4 var(--font-sans);
  letter-spacing: 0.1em;
  text-transform: uppercase;
  color: var(--muted-foreground);
}

.sheet-of-paper {
  margin: 1.5rem 0 0;
  padding: clamp(0.75rem, 3vw, 1.5rem);
  border: 1px solid var(--rule);
  border-radius: 12px;
  background: var(--sheet);
  box-shadow: 0 10px 30px -20px rgb(60 40 0 / 35%);
}

figcaption { margin: 0; font-size: 1rem; font-weight: 700; color: var(--foreground); }
