.results { max-width: 76rem; }

.lessons { margin-top: 1.25rem; }
.lessons [aria-current="page"] { border-color: var(--ink); background: var(--ink); color: var(--paper); }

.results > .inbox { margin-top: 1.25rem; }
.results > .alert { margin-top: 2rem; }

/* What's dropped in the field can't be read, even in the moment before it's emptied. */
#hand-ins { height: 5.5rem; color: transparent; caret-color: var(--foreground); field-sizing: fixed; resize: none; }

.inbox p { margin: 0 0 0.25rem; font-weight: 700; }
.receipts { max-height: 16rem; margin: 0; padding-left: 2.5rem; overflow-y: auto; }
.receipts li { margin: 0.15rem 0; }
