.history { max-width: 36rem; padding: .5rem 0 0; list-style: none }
li {
  position: relative;
  margin: 0 0 0 .3rem;
  padding: 0 0 1rem 1.3rem;
  border-left: 2px solid var(--border);
}
li:last-child { border-color: transparent }
li p { margin: 0; line-height: 1.2 }
li blockquote { margin-top: .3rem }
li::before {
  content: "";
  position: absolute;
  top: .1rem;
  left: calc(-.4rem - 1px);
  width: .8rem;
  height: .8rem;
  border-radius: 50%;
  background: var(--muted-foreground);
}
.deed-picked::before { background: var(--primary) }
.deed-fitted::before { background: var(--success) }
.deed-declined::before { background: var(--destructive) }
