aside { outline: none }

.bar {
  position: relative;
  display: flex;
  height: 1.4rem;
  overflow: hidden;
  border-radius: 5px;
  background: var(--secondary);
}
.kept, .regained { background: var(--color) }
.regained { position: absolute; height: 100%; border: 2px dotted var(--foreground) }
.lost { background: var(--hatching); box-shadow: inset 2px 0 var(--card) }
