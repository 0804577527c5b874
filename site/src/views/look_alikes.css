section { display: grid; }

button {
  min-height: 2.75rem;
  border: 1px solid rgb(205 150 255 / 0.45);
  border-radius: 14px;
  background: rgb(205 150 255 / 0.1);
  font-size: 1rem;
}

button:hover { background: rgb(205 150 255 / 0.18); }

p { margin: 0.5rem 0; color: #dcb8ff; font-size: 0.95rem; text-align: center; }

.choices { display: flex; gap: 0.5rem; }
.choices button { flex: auto; padding-inline: 0.4rem; white-space: normal; }

/* There's room for one line before it comes, so that it needs no second scroll. */
.words { min-height: 2.4rem; }

.suggest { border-color: rgb(110 231 150 / 0.45); background: rgb(110 231 150 / 0.1); }
.suggest:hover { background: rgb(110 231 150 / 0.18); }
#suggestion { color: #9df0b8; }
